Your stride                             The foot's path
        ⢀⡤⠤⠤⠤⠤⠤⠤⠤⠤⠤⠤⠤⠤⠤⠤⠤⠤⠤⡀                        ⣀⡤⠔⠒⠋⠉⠉⠉⠑⠒⠦⣄⡀
       ⡴⠋                  ⠙⢦⡀                  ⢀⡠⠖⠋⠁           ⠉⠓⠦⣀
     ⣠⠞⠁                     ⠱⣄              ⢀⡤⠚⠉                  ⠈⠑⠢⣄
   ⢀⡴⠃                        ⠈⠳⡄         ⢀⡠⠚⠁                        ⠈⠙⠦⣀
  ⣠⠏                            ⠙⢦⡀     ⢠⠔⠉                              ⠈⠳⣄
⢀⡞⠁               ⣀⣀⣀⣀⣀⣀⣀⣀⣀⣀⣀⣀⣀⣀⣀⣀⣙⣄    ⠧⣀⡀                          ⣀⣀⣀⣀⠤⠴⠚
⠉⠉⠉⠉⠉⠉⠉⠉⠉⠉⠉⠉⠉⠉⠉⠉⠉⠉⠁                       ⠈⠉⠉⠉⠙⠒⠒⠒⠒⠒⠒⠒⠒⠒⠒⠒⠒⠒⠒⠒⠒⠉⠉⠉⠉⠉⠉⠁

Your doodle runs on past its start, so the rest was left out.
Tried 524,288 linkages at 64 crank angles each.
The foot misses the stride by 1.36 mm (root mean square).

  frame   axle to pivot  160.0 mm
  crank   axle to pin     24.7 mm
  rocker  pivot to knee   87.4 mm
  leg     pin to knee    104.3 mm
          pin to foot    144.3 mm
          knee to foot   108.6 mm

Lay the frame level with its axle on the left, and turn it 44.1° counterclockwise.
Stack the frame, crank, rocker and leg from back to front, each in its own layer.
Trim each dowel flush with the parts it joins. Only the axle may stick out, at the back.
Looking from the pin to the pivot, put the knee on the right.
Turn the crank counterclockwise to walk the stride as you drew it.

Saved templates.svg, to print at 100%, and assembly.svg, which shows the toy.
