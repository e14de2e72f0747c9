# The bridge of bridge.frame with its diagonal in the right panel, and loads along its deck.
joint A 0 0
joint B 4 0
joint C 8 0
joint D 12 0
joint E 16 0
joint F 4 3
joint G 8 3
joint H 12 3

bar A B
bar B C
bar C D
bar D E
bar A F
bar F G
bar G H
bar H E
bar B F
bar C G
bar D H
bar F C
bar C H

pin A
roller E 1 0

load B 0 -100
load C 0 -100
load D 0 -100
