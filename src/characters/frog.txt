

_@v@_
next

 @v@
<( )>
next
 @O@
\( )/
 ! !
next
\@O@/
 ( )
next

\@v@/
_/ \_
