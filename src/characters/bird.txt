\   /
 \v/
next

--v--
next

 /v\
/   \
next

~-v-~
