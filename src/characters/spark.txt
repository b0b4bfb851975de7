+
next
x
next
*
