Your stride                             The foot's path
 ⢰⠒⠒⠒⠒⠒⠒⠒⠒⠒⠒⠒⠒⠒⠒⠒⠒⠒⠒⠒⠒⠒⠒⠒⠒⠒⠒⠒⠒⠒⠒⠒⢲        ⣀⡤⠴⠒⠒⠒⠉⠉⠉⠉⠉⠉⠉⠉⠉⠉⠉⠉⠉⠉⠉⠉⠉⠉⠒⠒⠒⠒⠢⠤⢄⣀
 ⢸                               ⢸      ⣠⠊⠁                              ⠈⠑⣄
 ⢸                               ⢸      ⡇                                  ⣸
 ⢸                               ⢸      ⠙⢄                               ⢀⡴⠃
 ⢸                               ⢸        ⠙⠢⢄⣀                       ⣀⣠⠤⠒⠉
 ⠈⠉⠉⠉⠉⠉⠉⠉⠉⠉⠉⠉⠉⠉⠉⠉⠉⠉⠉⠉⠉⠉⠉⠉⠉⠉⠉⠉⠉⠉⠉⠉⠉            ⠉⠉⠉⠓⠒⠒⠒⠒⠋⠉⠉⠉⠉⠉⠉⠒⠒⠒⠚⠉⠉⠉⠉

Tried 524,288 linkages at 64 crank angles each.
The foot misses the stride by 1.54 mm (root mean square).
On 6 legs, the body bobs by 0.3 mm.

  frame   axle to pivot   71.1 mm
  crank   axle to pin     24.4 mm
  rocker  pivot to knee   46.0 mm
  leg     pin to knee     53.1 mm
          pin to foot     47.6 mm
          knee to foot    58.1 mm

Lay the frame level with its axle on the left, and turn it 117.6° counterclockwise.
Stack the frame, crank, rocker and leg from back to front, each in its own layer.
Trim each dowel flush with the parts it joins. Only the axle may stick out, at the back.
Looking from the pin to the pivot, put the knee on the left.
Turn the crank clockwise to walk the stride as you drew it.
Make 6 of each part, and link the cranks to turn together, 60° apart.

Saved templates.svg, to print at 100%, and assembly.svg, which shows the toy.
