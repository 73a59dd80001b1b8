Your stride                             The foot's path
                 ⢀⡴⠊⠳⣄
               ⣠⠖⠋   ⠈⠳⣄                                ⣀⣀⡤⠤⠤⠤⠤⠤⠤⣄⣀
            ⢀⡴⠚⠁       ⠈⠳⣄                         ⢀⡠⠴⠚⠉⠁          ⠉⠒⢤⣀
          ⣠⠴⠋            ⠈⠳⣄                    ⣀⠴⠚⠉                  ⠈⠳⣄
       ⢀⡤⠞⠁                ⠈⠳⢄⡀              ⢀⡴⠊⠁                       ⠈⢢
     ⣀⠴⠋                      ⠙⢦⡀          ⣠⠔⠉                            ⢳
  ⢀⣠⠞⠁                          ⠙⢦⡀      ⣠⠞⠁                               ⡇
 ⠴⠯⠤⠤⠤⠤⠤⠤⠤⠤⠤⠤⠤⠤⠤⠤⠤⠤⠤⠤⠤⠤⠤⠤⠤⠤⠤⠤⠤⠤⠤⠤⠤⠽⠦    ⣴⣁⣀⣠⠤⠤⠔⠒⠒⠒⠒⠒⠒⠓⠒⠒⠒⠒⠒⠒⠦⠤⠤⣀⣀⣀         ⡇
                                                                 ⠈⠉⠙⠒⠒⠦⠤⠤⠴⠚

Your doodle runs on past its start, so the rest was left out.
Tried 524,288 linkages at 64 crank angles each.
The foot misses the stride by 1.01 mm (root mean square).
That's a poor fit. Compare the two pictures before you cut any wood.

  frame   axle to pivot  122.1 mm
  crank   axle to pin     10.0 mm
  rocker  pivot to knee   19.2 mm
  leg     pin to knee    122.2 mm
          pin to foot    163.2 mm
          knee to foot    49.8 mm
  wood    width           14.0 mm

Lay the frame level with its axle on the left, and turn it 4.7° clockwise.
Stack the frame, crank, rocker and leg from back to front, each in its own layer.
Trim each dowel flush with the parts it joins. Only the axle may stick out, at the back.
Looking from the pin to the pivot, put the knee on the left.
Turn the crank counterclockwise to walk the stride as you drew it.

Saved templates.svg, to print at 100%, and assembly.svg, which shows the toy.
