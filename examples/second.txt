# Choosing a Pump
A pump is chosen by two numbers: how much water it has to move, and how high it has to lift it.
Measure the lift from the surface of the well to the top of the tank, in the driest month of the year, when the water is lowest.
Add a tenth for friction in the pipe, and a little more for every bend and valve along the way.
A pump that is too large wears out as quickly as one that is too small.

# Priming
Fill the casing with clean water before you start the motor. A dry seal burns out in under a minute.
Open the bleed screw until no more air comes out, and then close it by hand.
If the pump loses its prime overnight, the foot valve is leaking.

# Winter
Drain the casing before the first frost, and leave the plug out until spring.
/Never store a pump with water in it.
