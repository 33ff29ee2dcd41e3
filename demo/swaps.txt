Head1 replaces Spot1
FrontLeft replaces Front
FrontRight replaces Front
