# This truss has the 13 bars that its 8 joints need, but one diagonal is in the wrong panel.
joint A 0 0
joint B 4 0
joint C 8 0
joint D 12 0
joint E 16 0
joint F 4 3
joint G 8 3
joint H 12 3

bar A B
bar B C
bar C D
bar D E
bar A F
bar F G
bar G H
bar H E
bar B F
bar C G
bar D H
bar F C
bar B G

pin A
roller E 1 0
