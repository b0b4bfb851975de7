 O
/|\
/ \
next
 O
(|\
 |\
next
 O
 |)
 |>
next
 O/
/|
/ >
