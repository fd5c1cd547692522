// A formula in which it matters which color is on top: APCA 0.0.98G, without its sign.
color plum = #7a3e9d
color stone = #78716c

let power(c) = (c / 255) ^ 2.4
let screen(r, g, b) = 0.2126729 * power(r) + 0.7151522 * power(g) + 0.0721750 * power(b)
let soften(y) = if y > 0.022 then y else y + (0.022 - y) ^ 1.414
let ink = soften(screen(fg.r, fg.g, fg.b))
let paper = soften(screen(bg.r, bg.g, bg.b))
let raw = if paper > ink
  then 1.14 * (paper ^ 0.56 - ink ^ 0.57)
  else 1.14 * (ink ^ 0.62 - paper ^ 0.65)
let contrast = if raw < 0.1 then 0 else 100 * (raw - 0.027)

themes light, dark

role page = pin stone 98, dark: pin stone 10
role text = stone 25, dark: stone 85
role link = plum, dark: plum 70
role button = pin plum
role button-label = plum 90

pair text on page = 90
pair link on page = 75
pair button-label on button = 75
