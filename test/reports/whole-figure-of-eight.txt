Your stride                             The foot's path
     ⣠⠖⠛⠲⢤⣀              ⣀⡤⠖⠛⠲⣄              ⢀⣀⣀⣀⡀                ⣀⡤⠤⠒⠒⠢⢤⡀
  ⣀⠴⠋     ⠈⠙⠲⢤⣀      ⣀⡤⠖⠋⠁     ⠙⠦⣀       ⣠⠴⠚⠉⠉   ⠈⠉⠉⠒⠲⢤⣀      ⣀⠤⠒⠉       ⠙⡄
⣤⠚⠁           ⠈⠙⠲⣤⣤⠖⠋⠁           ⠈⠓⣤    ⢸⠁              ⠉⠲⣤⣤⠖⠉            ⡇
⠈⠑⢦⡀         ⣀⡤⠖⠋⠁⠈⠙⠲⢤⣀         ⢀⡴⠊⠁    ⠸⣄           ⣀⣠⠤⠒⠉⠁⠈⠑⠦⣀          ⣰⠃
   ⠉⠳⢄⡀  ⣀⡤⠖⠋⠁        ⠈⠙⠲⢤⣀  ⢀⡠⠞⠉        ⠈⠙⠒⠢⠤⠤⠤⠤⠖⠒⠊⠉⠁        ⠈⠙⠢⢄⣀   ⢀⣠⠜⠁
      ⠙⠒⠋⠁                ⠈⠙⠒⠋                                    ⠈⠉⠉⠉⠉

Tried 524,288 linkages at 64 crank angles each.
The foot misses the stride by 1.18 mm (root mean square).

  frame   axle to pivot   51.0 mm
  crank   axle to pin     23.6 mm
  rocker  pivot to knee   38.5 mm
  leg     pin to knee     51.9 mm
          pin to foot     56.6 mm
          knee to foot    50.2 mm

Lay the frame level with its axle on the left, and turn it 19.9° clockwise.
Stack the frame, crank, rocker and leg from back to front, each in its own layer.
Trim each dowel flush with the parts it joins. Only the axle may stick out, at the back.
Looking from the pin to the pivot, put the knee on the left.
Turn the crank counterclockwise to walk the stride as you drew it.

Saved templates.svg, to print at 100%, and assembly.svg, which shows the toy.
