code,kind,size,face,depth,length,description
E15,elbow,15,20,11,,Copper elbow 15
E22,elbow,22,28,16,,Copper elbow 22
E28,elbow,28,35,19,,Copper elbow 28
E22-15,elbow,22x15,26x23,16x11,,Copper reducing elbow 22 x 15
T15,tee,15,20,11,,Copper tee 15
T22,tee,22,29,16,,Copper tee 22
T28,tee,28,35,19,,Copper tee 28
T22-22-15,tee,22x22x15,25x25x24,16x16x11,,Copper reducing tee 22 x 22 x 15
T22-15-15,tee,22x15x15,25x23x24,16x11x11,,Copper reducing tee 22 x 15 x 15
T28-28-22,tee,28x28x22,32x32x31,19x19x16,,Copper reducing tee 28 x 28 x 22
C15,coupling,15,12,11,,Copper coupling 15
C22,coupling,22,17,16,,Copper coupling 22
C28,coupling,28,20,19,,Copper coupling 28
R22-15,reducer,22x15,19x14,16x11,,Copper reducing coupling 22 x 15
R28-22,reducer,28x22,22x19,19x16,,Copper reducing coupling 28 x 22
B22-15,bush,22x15,32,11,,Copper fitting reducer 22 x 15
B28-22,bush,28x22,40,16,,Copper fitting reducer 28 x 22
P15-2,pipe,15,,,2000,Copper tube 15 x 2 m
P15-3,pipe,15,,,3000,Copper tube 15 x 3 m
P22-2,pipe,22,,,2000,Copper tube 22 x 2 m
P22-3,pipe,22,,,3000,Copper tube 22 x 3 m
P28-2,pipe,28,,,2000,Copper tube 28 x 2 m
P28-3,pipe,28,,,3000,Copper tube 28 x 3 m
