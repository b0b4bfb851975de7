.
next
+
next
*
