Your stride                             The foot's path
                                            ⢀⣠⠤⠖⠒⠊⠉⠉⠉⠉⠉⠙⠒⠒⠦⢤⣀
⠙⠛⠛⠭⠭⣍⣉⡒⠒⠒⠒⠒⠒⠒⠒⠒⠒⠒⠒⠒⠒⠒⠒⠒⠒⠒⠦⠤⠤⠤⠤⡄          ⡠⠚⠉                ⠉⠓⠤⣀
       ⠉⠉⠓⠒⠦⠤⣄⣀⡀               ⡇          ⠙⠒⠒⠒⠒⠒⠒⠒⠒⠒⠒⠒⠲⠤⠤⠤⣀⣀    ⠈⠓⢄⡀
               ⠉⠉⠓⠒⠦⠤⢤⣀⣀       ⢳                            ⠉⠑⠒⠦⢄⡀ ⠙⢦⡀
                       ⠈⠉⠉⠓⠒⠦⠤⢤⣸⣀                                ⠈⠑⠦⣄⠳⣄
                               ⢸⠈⠉⡇                                 ⠈⠙⢾⣆
                               ⢸ ⢀⡇                                    ⠙⢧⡀
                               ⠸⡄⢸                                      ⠘⡷⡄
                                ⡇⡜                                       ⢸⡸⡄
                                ⡇⡇                                        ⡇⢳
                                ⣿⠁                                        ⢹⢸
                                ⣿                                         ⠘⠚

Tried 524,288 linkages at 64 crank angles each.
The foot misses the stride by 1.19 mm (root mean square).
That's a poor fit. Compare the two pictures before you cut any wood.
On 2 legs, the body bobs by 9.9 mm.

  frame   axle to pivot  159.7 mm
  crank   axle to pin     11.0 mm
  rocker  pivot to knee   12.9 mm
  leg     pin to knee    159.6 mm
          pin to foot    147.6 mm
          knee to foot    29.3 mm

Lay the frame level with its axle on the left, and turn it 31.7° clockwise.
Stack the frame, crank, rocker and leg from back to front, each in its own layer.
Trim each dowel flush with the parts it joins. Only the axle may stick out, at the back.
Looking from the pin to the pivot, put the knee on the left.
Turn the crank counterclockwise to walk the stride as you drew it.
Make 2 of each part, and link the cranks to turn together, 180° apart.

Saved templates.svg, to print at 100%, and assembly.svg, which shows the toy.
