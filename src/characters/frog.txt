

@..@
next

@..@
<__>
next
@oo@
(__)
 !!
next
@OO@
^  ^
next

@oo@
/  \
