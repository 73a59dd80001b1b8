Your stride                             The foot's path
                                                  ⢀⡠⢚⡟
                ⣀⡀                               ⣠⠊⣠⠋
      ⢀⣀⣀⡤⠤⠖⠒⢚⣩⠟⠋                               ⡼⢡⠞⠁
⣤⠤⠖⠒⠚⠉⠉   ⢀⡠⠖⠋                                 ⡼⡵⠃
⠘⣆     ⢀⡤⠞⠉                                   ⢠⠟
 ⠘⢆ ⢀⡤⠞⠉                                     ⡰⡿
 ⢀⡬⢿⠉                                       ⡼⠁⡇
 ⢸⡀⠈⢣⡀                                     ⡸⠁ ⡇
  ⡇  ⢳⡀                                   ⢰⠃  ⢣
  ⢹   ⠳⡄                                  ⡏   ⠸⡄
  ⠘⡆   ⠹⡄                                 ⡇    ⢳
   ⢧    ⠙⣆                                ⡇     ⢣
   ⠸⡄    ⠘⣆                               ⢹⡀     ⢳⡀
    ⣇     ⠈⢧                               ⢣⡀     ⠙⣄
    ⠘⠦⣄    ⠈⢧                               ⠑⣄     ⠈⠳⣄
      ⠈⠙⠲⣄⡀ ⠈⢳⡀                              ⠈⠓⢦⣀    ⠈⠳⣄
          ⠙⠲⢤⡀⢳⡀                                ⠈⠉⠒⠲⠤⠤⠴⠚
             ⠉⠓⢽⡄

Tried 1,048,576 linkages at 64 crank angles each.
The foot misses the stride by 6.59 mm (root mean square).
That's a poor fit. Compare the two pictures before you cut any wood.
On 2 legs, the body bobs by 39.1 mm.
Without your limits, it would miss by 5.94 mm.
On 2 legs, that toy would come too near the ground.
In 20 mm wood, that toy could jam.

  frame   axle to pivot  146.1 mm
  crank   axle to pin     37.3 mm
  rocker  pivot to knee   44.1 mm
  leg     pin to knee    144.2 mm
          pin to foot    164.3 mm
          knee to foot    40.4 mm
  wood    width           20.0 mm

Lay the frame level with its axle on the left, and turn it 77.1° clockwise.
Stack the frame, crank, rocker and leg from back to front, each in its own layer.
Trim each dowel flush with the parts it joins. Only the axle may stick out, at the back.
Looking from the pin to the pivot, put the knee on the right.
Turn the crank clockwise to walk the stride as you drew it.
Make 2 of each part, and link the cranks to turn together, 180° apart.

Saved templates.svg, to print at 100%, and assembly.svg, which shows the toy.
