# A pine from a windy slope. It started well in a clearing, was shaded by its neighbors, and
# recovered when the stand was thinned.
species pine
length 1600
taper 16
lean 5 toward 110

years 12 good
years 8 fair
years 9 lean
years 5 good
years 12 fair

# The lowest branches died in the shade, and the trunk healed over their stubs.
whorl 4 at 260 facing 15 diameter 16 rise 15 died 9 shed 17
# These died too, but hung on.
whorl 3 at 720 facing 345 diameter 26 rise 22 died 16
branch at 760 facing 165 diameter 18 rise 30 died 12 shed 32
# The highest ones lived until the tree was felled, or nearly.
branch at 1230 facing 10 diameter 46 rise 30
branch at 1260 facing 95 diameter 38 rise 35
branch at 1215 facing 200 diameter 34 rise 25 died 36
