
 /\_/\
( o.o )
 (")(")
next


 /\_/\
(_-.-_)
next
 /\_/\
( O.O )
 /   \
next
 /\_/\
\(^.^)/
