Your stride                             The foot's path
             ⣀⣀⡤⠤⠤⠤⠤⠤⠤⠤⢤⣀⡀                           ⢀⣀⠤⠖⠚⠉⠉⠉⠙⠒⠦⣄⡀
       ⣀⡠⠴⠚⠉⠉⠁           ⠉⠉⠓⠲⣄                    ⣀⠴⠚⠉           ⠉⠲⢄⡀
    ⣠⠖⠋⠁                     ⠈⠙⠦⣄            ⢀⣀⠴⠚⠉                  ⠉⠲⢄⡀
 ⢀⡴⠋⠁                           ⠈⢳⡀      ⢀⣠⠴⠚⠉                         ⠙⠢⣄
⢀⡏                                ⠹⡄    ⣖⠉                                ⠙⢦
⠈⠳⢤⣀⣀⣀⣀⣀⣀⣀⣀⣀⣀⣀⣀⣀⣀⣀⣀⣀⣀⣀⣀⣀⣀⣀⣀⣀⣀⣀⣀⣀⣀⣀⡞⠁     ⠉⠑⠒⠒⠦⠤⠤⢤⣀⣀⣀⣀⣀⣀⣀⣀⣀⡀⢀⣀⣀⣀⣀⣀⣀⣀⣀⣀⡤⠤⠤⠤⠒⠒⠉
                                                          ⠈⠁

Tried 1,048,576 linkages at 64 crank angles each.
The foot misses the stride by 1.08 mm (root mean square).
The toy sweeps 148 mm wide and 150 mm high.
On 4 legs, the body bobs by 2.0 mm.
Without your limits, it would miss by 0.53 mm.

  frame   axle to pivot  113.3 mm
  crank   axle to pin     25.8 mm
  rocker  pivot to knee   79.1 mm
  leg     pin to knee     65.5 mm
          pin to foot     92.1 mm
          knee to foot    57.3 mm

Lay the frame level with its axle on the left, and turn it 131.8° counterclockwise.
Stack the frame, crank, rocker and leg from back to front, each in its own layer.
Trim each dowel flush with the parts it joins. Only the axle may stick out, at the back.
Looking from the pin to the pivot, put the knee on the left.
Turn the crank counterclockwise to walk the stride as you drew it.
Make 4 of each part, and link the cranks to turn together, 90° apart.

Saved templates.svg, to print at 100%, and assembly.svg, which shows the toy.
