# Reports success before the pointer is flushed.
disk 16 4
write 0 "1"
write 1 "draft"
flush
must "note: draft\n"
may "note: final\n"
write 2 "final"
flush
write 0 "2"
must "note: final\n"
