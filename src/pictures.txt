name: anchor
           .-.
          (   )
           '-'
      o====| |====o
           | |
           | |
 /\        | |        /\
/  \       | |       /  \
 \ \      /   \      / /
  \ '----'     '----' /
   '-------. .-------'
name: apple
            /  .--.
           /  /__/
    .---._|_.---.
  .'             '.
 /   .-            \
|   (               |
|                   |
 \                 /
  \               /
   '.           .'
     '---'-'---'
name: balloon
      .-------.
   .'  /  |  \  '.
  /   |   |   |   \
 |    |   |   |    |
  \   |   |   |   /
   '.  \  |  /  .'
     '. \ | / .'
       \=====/
        |   |
       .-----.
       |#####|
name: bicycle bike cycle
        ====       __o
          \       /
           \_____/
           /\    /\
   .---.  /  \  /  \.---.
  / \|/ \/    \/   /\\|/ \
 |---o---|----(o) |---o---|
  \ /|\ /      |   \ /|\ /
   '---'      ==    '---'
name: butterfly moth
 .---.    o   o    .---.
/     '.   \ /   .'     \
|  (o)  \  (_)  /  (o)  |
 \       \ |=| /       /
  '.______\|=|/______.'
    .-----/|=|\-----.
   /     / |=| \     \
  |  o  /  |=|  \  o  |
   \___/    V    \___/
name: cake
      (     (     (
     (_)   (_)   (_)
     | |   | |   | |
   .-|_|---|_|---|_|-.
   |\/\/\/\/\/\/\/\/\|
 .-'-----------------'-.
 |\/\/\/\/\/\/\/\/\/\/\|
 |  o   o   o   o   o  |
 |_____________________|
=========================
name: cactus
          .-.
         | | |
  .-.    | | |
 | | |   | | |    .-.
 | | |___| | |   | | |
  \______  | |___| | |
         | |  ______/
         | | |
      .-=======-.
       \       /
        \_____/
name: camera
    ___    _______
 __|___|__/       \______
|                    [_] |
|=======  .-----.  ======|
|        / .---. \       |
|       | (  o  ) |      |
|        \ '---' /       |
|=======  '-----'  ======|
|________________________|
name: car automobile
        ____________
       /     |      \
      /      |       \
  ___/_______|________\____
 /         - |    -        \
|o  .---.    |      .---.  o|
'==/ .-. \=========/ .-. \=='
  | ( o ) |       | ( o ) |
   '.___.'         '.___.'
name: castle fort
   |>                 |>
 _ | _               _| _
| |_| |             | |_| |
|     | _   _   _   |     |
| [ ] || |_| |_| |_|| [ ] |
|     |             |     |
|     |    .---.    |     |
| [ ] |   |#####|   | [ ] |
|     |   |#####|   |     |
|_____|___|#####|___|_____|
name: cat kitten
     /\           /\
    /  \_________/  \
   /                 \
  |    (|)     (|)    |
  |                   |
--+---     \_/     ---+--
--+---      |      ---+--
   \     \__|__/     /
    '.             .'
      '-----------'
name: clock alarm
   .--.    _    .--.
  (__.-'--'-'--'-.__)
    /      '      \
   /  .    |    .  \
  |        |        |
  | -      o----  - |
  |                 |
   \  '         '  /
    '.     .     .'
    / '---------' \
   /_/           \_\
name: crown
 o           o           o
 |\    o    / \    o    /|
 | \  / \  /   \  / \  / |
 |  \/   \/     \/   \/  |
  \                     /
   \   <>    <>    <>  /
    |=================|
    | o  o  o  o  o o |
    '================='
name: cup mug coffee tea
      (    (    (
       )    )    )
      (    (    (
  .----------------.
  |'--------------'|---.
  |                |--. \
  |                |   | |
  |                |--' /
   \              /----'
 ___'.__________.'___
 '------------------'
name: duck
     .---.
 ___/ o   \
<___      |
    \    /            /|
    /    '-----------' |
   /     .--------.    |
  |      \  ----  /    /
   \      '------'    /
~~~~'~~~~~~~~~~~~~~~~'~~~~
  ~~~~    ~~~~~    ~~~~
name: envelope letter mail
 __________________________
|\                        /|
|  '.                  .'  |
|     '.            .'     |
|        '.      .'        |
|       .'  '--'  '.       |
|     .'            '.     |
|  .'                  '.  |
|/________________________\|
name: fish
 o         /'-.
  o    .--'----'--.       /|
 o   .'   \  ) ) ) '.    / |
    /  (o) | ) ) ) ) '--'  |
   <       | ) ) ) )      <
    \ __   | ) ) ) ) .--.  |
     '.   /  ) ) ) .'    \ |
       '--.----.--'       \|
           \.-'
name: flower daisy
       .-. .-.
    .-(   '   )-.
   (   '.---.'   )
    >--( ### )--<
   (   .'---'.   )
    '-(   .   )-'
 .--.  '-'|'-'  .--.
 \   '.   |   .'   /
  '.__ \  |  / __.'
      '--\|/--'
   \|/____|____\|/
name: ghost
        .-------.
      .'         '.
     /   (o) (o)   \
 __  |             |  __
(  '-'     .-.     '-'  )
 \         | |         /
  '-.      '-'      .-'
    |               |
    |               |
    | /\  /\  /\  /\|
    |/  \/  \/  \/
name: guitar
   .----.     .---.
 .'      '---'     \
/   _      .-.      |      ooo
|  | |====(===)===========[___]
|  |_|====(===)===========[___]
\          '-'      |      ooo
 '.      .---.     /
   '----'     '---'
name: house home cottage
                  ( )
       ___________| |__
      /\          |_|  \
     /  \               \
    /    \               \
   /  ()  \_______________\
   |      |  ___     ___  |
   |  __  | |_|_|   |_|_| |
   | | .| | |_|_|   |_|_| |
 __|_|__|_|_______________|__
name: key
    .-----.
  .'       '.
 /   .---.   \_________________
|   |     |                    \
|   |     |   ________   __   _/
 \   '---'   /        | |  | |
  '.       .'         |_|  |_|
    '-----'
name: mushroom toadstool
       .----------.
    .'   (_)    _   '.
  .'  _        (_)    '.
 /   (_)    _       _   \
|          (_)     (_)   |
 '.____________________.'
         |      |
         |      |
        /        \
   \|/  \________/  \|/
name: owl
    /\___________/\
   /  .--.   .--.  \
  |  ( () ) ( () )  |
  |   '--' V '--'   |
  |\               /|
  | \  v  v  v  v / |
  |  |  v  v  v  |  |
   \ | v  v  v  v| /
    \|___________|/
=======(((===)))========
         \|||/
name: robot
           o
      .----|----.
     [| [o] [o] |]
      |  #####  |
      '---| |---'
  o==.-----------.==o
 ||  | [_] o o o |  ||
 /\  |  =======  |  /\
     '-----------'
       | |   | |
      [___] [___]
name: rocket spaceship
         /\
        /  \
       /____\
      |  __  |
      | (__) |
      |      |
     /|  ||  |\
    / |  ||  | \
   /__|__||__|__\
       /\/\/\
      ( (  ) )
name: sailboat boat ship yacht
            |>
           /|\
          / | \
         /  |  \
        /   |   \
       /    |    \
      /_____|_____\
  __________|___________
  \   o    o    o    o /
~~~\__________________/~~~
  ~~~~   ~~~~~   ~~~~
name: snail
                      o   o
      .--------.       \ /
    .'  .----.  '.     .-.
   /   /  .-. \   \   /   \
  |   |  ( o_) |   | /  '-/
  |    \  '---'    |/    /
   \    '.       ./     /
  __'.____'-----'      /
<_____________________/
name: snowman
         _____
       _|_____|_
        / o o \
  \|   (   ==> )   |/
  -\    '.___.'    /-
    '--/=======\--'
      (    o    )
      /'-.___.-'\
     /     o     \
    (      o      )
 ____'._________.'____
name: train locomotive engine
   ( ) ( )  (  )
  ___          __________
  \ /    _      |  ___  |
  | |___| |_____| |___| |
 /              |       |
(   |   |   |   |       |
 \______________|_______|=
 //  .-.   .-.    .---.
//  ( o===( o====(==o  )
     '-'   '-'    '---'
==========================
name: tree pine fir
           /\
          /  \
         /    \
        /_    _\
        /      \
      /__      __\
      /          \
    /___        ___\
    /              \
  /__________________\
          |##|
name: umbrella parasol
            |
      .-----'-----.
   .'    /     \    '.
  /     /       \     \
 /     |         |     \
/.---. | .-----. | .---.\
'     '''   |   '''     '
            |
            |
        (   |
         '--'
