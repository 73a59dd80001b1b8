Your stride                             The foot's path
⠉⠉⠉⠉⠉⠉⠉⠉⠉⠉⠉⠉⠉⠉⠉⠉⠉⠉⠉⠉⠉⠉⠉⠉⠉⠉⠉⠉⠉⠉⠉⠉⠉⠉⠉⠉    ⠉⠉⠉⠉⠉⠉⠉⠉⠉⠉⠉⠉⠉⠉⠉⠉⠉⠉⠉⠉⠉⠉⠉⠉⠉⠉⠉⠉⠉⠉⠉⠉⠉⠉⠉⠉

Tried 524,288 linkages at 64 crank angles each.
The foot misses the stride by 0.09 mm (root mean square).

  frame   axle to pivot  160.0 mm
  crank   axle to pin     21.2 mm
  rocker  pivot to knee  116.4 mm
  leg     pin to knee    113.1 mm
          pin to foot    159.2 mm
          knee to foot   110.0 mm

Lay the frame level with its axle on the left, and turn it 45.3° counterclockwise.
Stack the frame, crank, rocker and leg from back to front, each in its own layer.
Trim each dowel flush with the parts it joins. Only the axle may stick out, at the back.
Looking from the pin to the pivot, put the knee on the right.
Turn the crank counterclockwise to walk the stride as you drew it.

Saved templates.svg, to print at 100%, and assembly.svg, which shows the toy.
