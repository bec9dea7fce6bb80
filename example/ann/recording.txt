# Flushes the data, and then the pointer to it.
disk 16 4
write 0 "1"
write 1 "draft"
flush
must "note: draft\n"
may "note: final\n"
write 2 "final"
flush
write 0 "2"
flush
must "note: final\n"
