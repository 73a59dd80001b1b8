Your stride                             The foot's path
             ⢀⣠⠤⠖⠋⠙⠲⠤⣄⡀                              ⣀⣠⠤⠤⠤⠤⠤⠤⢄⣀⡀
        ⢀⣠⠤⠖⠋⠉        ⠈⠙⠒⠦⣄⣀                    ⣀⡤⠔⠚⠉⠁         ⠉⠑⠢⢤⣀
   ⢀⣠⠤⠖⠋⠉                  ⠈⠙⠒⠦⣄⣀          ⢀⣠⠤⠒⠋⠁                   ⠉⠓⠦⢄⣀
⠤⠶⠯⠭⠤⠤⠤⠤⠤⠤⠤⠤⠤⠤⠤⠤⠤⠤⠤⠤⠤⠤⠤⠤⠤⠤⠤⠤⠤⠤⠤⠤⠬⠭⠶⠦    ⠶⠶⠭⠥⠤⠤⠤⠤⠤⠤⠤⠤⠤⠤⠤⠤⠤⠤⠤⠤⠤⠤⠤⠤⠤⠤⠤⠤⠤⠤⠤⠤⠤⠭⠷⠶

Tried 524,288 linkages at 64 crank angles each.
The foot misses the stride by 0.32 mm (root mean square).

  frame   axle to pivot  121.6 mm
  crank   axle to pin     24.1 mm
  rocker  pivot to knee   76.2 mm
  leg     pin to knee     75.0 mm
          pin to foot     95.8 mm
          knee to foot    75.0 mm

Lay the frame level with its axle on the left, and turn it 50.7° counterclockwise.
Stack the frame, crank, rocker and leg from back to front, each in its own layer.
Trim each dowel flush with the parts it joins. Only the axle may stick out, at the back.
Looking from the pin to the pivot, put the knee on the right.
Turn the crank counterclockwise to walk the stride as you drew it.

Saved templates.svg, to print at 100%, and assembly.svg, which shows the toy.
