Your stride                             The foot's path
      ⡼⣇                                      ⡴⢦
     ⣰⠁⠸⡄                                    ⣸⠁⠈⡆
    ⣰⠃  ⢹⡀                                  ⢠⠇  ⢱
   ⢠⠇    ⢧                                  ⡞   ⠘⡆
  ⢠⠏     ⠘⣆                                ⢰⠁    ⢇
  ⢸       ⢸                                ⡎     ⢸⡀
  ⡏       ⢸                               ⢸⠁      ⡇
  ⡇       ⢸                               ⡏       ⢱
 ⢠⠃       ⢸                              ⢸⠁       ⠸⡄
 ⢸        ⢸                              ⡏         ⡇
 ⣸        ⢸⡀                            ⢰⠃         ⢱
 ⡇         ⡇                            ⢸          ⢸
 ⡇         ⡇                            ⡏          ⢸
⢰⠃         ⡇                            ⡇          ⢸
⢸          ⡇                            ⡇          ⣸
⡼          ⡇                            ⢸         ⢀⠇
⣇⣀⣀⣀⣀⣀⣀⣀⣀⣀⣀⡇                             ⢧⡀      ⣠⠎
                                          ⠙⠦⣄⣀⣀⡤⠞⠁

Tried 1,048,576 linkages at 64 crank angles each.
The foot misses the stride by 1.33 mm (root mean square).
On 2 legs, the body bobs by 25.9 mm.
Without your limits, it would miss by 1.14 mm.
On 2 legs, that toy would come too near the ground.

  frame   axle to pivot  158.2 mm
  crank   axle to pin     16.9 mm
  rocker  pivot to knee  107.5 mm
  leg     pin to knee     74.3 mm
          pin to foot    146.1 mm
          knee to foot    71.8 mm

Lay the frame level with its axle on the left, and turn it 172.5° counterclockwise.
Stack the frame, crank, rocker and leg from back to front, each in its own layer.
Trim each dowel flush with the parts it joins. Only the axle may stick out, at the back.
Looking from the pin to the pivot, put the knee on the left.
Turn the crank counterclockwise to walk the stride as you drew it.
Make 2 of each part, and link the cranks to turn together, 180° apart.

Saved templates.svg, to print at 100%, and assembly.svg, which shows the toy.
