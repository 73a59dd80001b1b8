Your stride                             The foot's path
⢻⠲⢤⣀                                     ⡖⠲⢄
⠈⣇ ⠈⠙⠲⢤⣀                                 ⡇  ⠑⠦⣀
 ⠘⡄    ⠈⠙⠲⢤⣀                             ⠸⡀   ⠈⠙⠢⣄⡀
  ⢹⡀       ⠈⠙⠲⢤⣀                ⣀⡀        ⢧       ⠉⠓⠢⢤⣀⡀
   ⢧           ⠈⠙⠲⢤⣀        ⣀⡤⠖⠋⠁⡇        ⠈⢆           ⠈⠉⠑⠒⠒⠢⠤⠤⠤⠤⠤⠤⠤⠒⠒⠒⠒⠒⢤
   ⠈⣆              ⠈⠙⠲⢤⣀⣀⡤⠖⠋⠁    ⡇         ⠈⣆                             ⡇
    ⠸⡄                 ⠈⠁        ⢹          ⠈⢆                            ⢳
     ⢳⡀                          ⢸            ⢣⡀                          ⢸
      ⢧                          ⢸             ⠱⡄                         ⢸
      ⠘⡆                         ⢸              ⠈⢢⡀                       ⢸
       ⠈⠓⠦⣄⡀                     ⢸                ⠙⢄⡀                     ⠘⡆
           ⠉⠓⠦⣄⡀                 ⠈⡇                 ⠙⢄⡀                    ⡇
               ⠉⠓⠦⣄⡀              ⡇                   ⠙⠦⣀                  ⢳
                   ⠉⠓⠦⣄           ⡇                     ⠈⠑⠤⣀               ⢸
                       ⠉⠒⢤⣀       ⡇                        ⠈⠑⠢⣄⡀           ⢸
                          ⠈⠙⠲⢤⣀   ⡇                            ⠉⠑⠲⠤⢄⣀⡀   ⢀⡠⠃
                              ⠈⠙⠲⢤⣹                                  ⠉⠉⠉⠉⠁

Tried 1,048,576 linkages at 64 crank angles each.
The foot misses the stride by 1.65 mm (root mean square).
Without your limits, it would miss by 1.60 mm.
In 20 mm wood, that toy could jam.

  frame   axle to pivot   32.2 mm
  crank   axle to pin     16.2 mm
  rocker  pivot to knee   28.1 mm
  leg     pin to knee     22.1 mm
          pin to foot     52.4 mm
          knee to foot    31.7 mm
  wood    width           20.0 mm

Lay the frame level with its axle on the left, and turn it 22.4° clockwise.
Stack the frame, crank, rocker and leg from back to front, each in its own layer.
Trim each dowel flush with the parts it joins. Only the axle may stick out, at the back.
Looking from the pin to the pivot, put the knee on the right.
Turn the crank counterclockwise to walk the stride as you drew it.

Saved templates.svg, to print at 100%, and assembly.svg, which shows the toy.
