# Lets the pointer reach the disk before the data.
disk 16 4
write 0 "1"
write 1 "draft"
flush
must "note: draft\n"
may "note: final\n"
write 2 "final"
write 0 "2"
flush
must "note: final\n"
