Your stride                             The foot's path
  ⡏⠉⠉⠉⠉⠉⠉⠉⠉⠉⠉⠉⠉⠉⠉⠉⠉⠉⠉⠉⠉⠉⠉⠉⠉⠉⠉⠉⠉⠉⠉⠉⡇      ⢀⣠⠤⠴⠒⠒⠒⠒⠋⠉⠉⠉⠉⠉⠉⠉⠉⠉⠉⠉⠉⠉⠉⠉⠉⠉⠉⠉⠙⠒⠒⠦⢄⡀
  ⡇                               ⡇     ⡴⠋                                ⠉⢦
  ⡇                               ⡇     ⣇                                  ⣸
  ⡇                               ⡇     ⠈⢦⣀                               ⡰⠃
  ⡇                               ⡇       ⠈⠓⠦⢤⣀⡀                      ⣀⡠⠖⠋
  ⠉⠉⠉⠉⠉⠉⠉⠉⠉⠉⠉⠉⠉⠉⠉⠉⠉⠉⠉⠉⠉⠉⠉⠉⠉⠉⠉⠉⠉⠉⠉⠉⠁            ⠉⠉⠉⠉⠙⠒⠒⠒⠒⠚⠑⠒⠒⠒⠒⠒⠒⠒⠒⠒⠚⠉⠉⠁

Tried 524,288 linkages at 64 crank angles each.
The foot misses the stride by 3.86 mm (root mean square).

  frame   axle to pivot  158.4 mm
  crank   axle to pin     60.1 mm
  rocker  pivot to knee  104.3 mm
  leg     pin to knee    122.4 mm
          pin to foot    111.5 mm
          knee to foot   132.8 mm

Lay the frame level with its axle on the left, and turn it 60.9° counterclockwise.
Stack the frame, crank, rocker and leg from back to front, each in its own layer.
Trim each dowel flush with the parts it joins. Only the axle may stick out, at the back.
Looking from the pin to the pivot, put the knee on the right.
Turn the crank clockwise to walk the stride as you drew it.

Saved templates.svg, to print at 100%, and assembly.svg, which shows the toy.
