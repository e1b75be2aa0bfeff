# File 1 lists the equipment in each ward, and file 2 is scratch space.
write 1:0 0 boiler.pump.
write 2:0 0 sorting
commit

# A new row fills the page, so it splits.
insert 1:0 7 lift.
split 1:0 12 1:1
commit

# The pump is replaced, and the scratch space is given back.
delete 1:1 0 5
insert 1:1 0 ventilator.
truncate 2 0
commit
