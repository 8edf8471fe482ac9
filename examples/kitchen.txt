job: Kitchen and garden tap

28 mm pipe, up half a meter, then two meters north.
Reduce to 22, up one, then a branch to the left, 600 mm in 15 mm pipe, down 450 mm.
Back to the tee, straight on 80 cm, right one and a half meters.
Branch down 1.2 m in 15, back.
Straight on 900 mm, then north 1.4 m in 15.
