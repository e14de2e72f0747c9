# Two triangles, joined by three bars whose lines meet at one point, (0, 0). That lets the inner
# triangle turn a little. Move F by one unit sideways, and the frame is rigid.
joint A -30 -15
joint B 30 -15
joint C 0 30
joint D -12 -6
joint E 12 -6
joint F 0 12

bar A B
bar B C
bar C A
bar D E
bar E F
bar F D
bar A D
bar B E
bar C F

pin A
roller B 1 0
