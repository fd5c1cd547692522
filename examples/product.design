// A product's palette as a design team would write it: layered surfaces, and states of a button.
color brand = #0f62fe
color teal = #009d9a
color gray = #6f7277
color red = #da1e28
color amber = #f1c21b
color green = #24a148

let linear(c) = if c / 255 <= 0.04045 then c / 255 / 12.92 else ((c / 255 + 0.055) / 1.055) ^ 2.4
let luminance(r, g, b) = 0.2126 * linear(r) + 0.7152 * linear(g) + 0.0722 * linear(b)
let above = luminance(fg.r, fg.g, fg.b) + 0.05
let below = luminance(bg.r, bg.g, bg.b) + 0.05
let contrast = max(above, below) / min(above, below)

themes light, dark, high-contrast, high-contrast-dark

role page = pin #ffffff, dark: pin gray 5, high-contrast-dark: pin #000
role card = gray 98, dark: gray 10, high-contrast-dark: gray 10
role raised = gray 95, dark: gray 15, high-contrast-dark: gray 15
role row-hover = gray 90, dark: gray 20, high-contrast-dark: gray 20
role text = gray 10, dark: gray 95, high-contrast-dark: gray 100
role text-secondary = gray 35, dark: gray 75, high-contrast-dark: gray 80
role text-hint = gray 55, dark: gray 55, high-contrast-dark: gray 60
role border = gray 70, dark: gray 40, high-contrast-dark: gray 50
role link = brand, dark: brand 65, high-contrast-dark: brand 70
role link-hover = brand 35, dark: brand 75, high-contrast-dark: brand 80
role focus = brand, dark: brand 65, high-contrast-dark: brand 70
role button = brand, high-contrast-dark: brand 70
role button-hover = brand 40, high-contrast-dark: brand 75
role button-pressed = brand 30, high-contrast-dark: brand 80
role button-label = brand 100, high-contrast-dark: brand 0
role accent = teal, dark: teal 70, high-contrast-dark: teal 70
role error = red, dark: red 65, high-contrast-dark: red 70
role error-fill = red 95, dark: red 15, high-contrast-dark: red 15
role warning = amber 50, dark: amber, high-contrast-dark: amber
role warning-fill = amber 95, dark: amber 15, high-contrast-dark: amber 15
role success = green, dark: green 70, high-contrast-dark: green 70
role success-fill = green 95, dark: green 15, high-contrast-dark: green 15
role logo = pin brand

pair text on page, card, raised, row-hover, error-fill, warning-fill, success-fill = 7, high-contrast: 12, high-contrast-dark: 12
pair text-secondary, text-hint, link, link-hover, accent, error, warning, success on page, card, raised, row-hover = 4.5, high-contrast: 7, high-contrast-dark: 7
pair border, focus, button, button-hover, button-pressed on page, card, raised = 3, high-contrast: 4.5, high-contrast-dark: 4.5
pair button-label on button, button-hover, button-pressed = 4.5, high-contrast: 7, high-contrast-dark: 7
pair error on error-fill = 4.5, high-contrast: 7, high-contrast-dark: 7
pair warning on warning-fill = 4.5, high-contrast: 7, high-contrast-dark: 7
pair success on success-fill = 4.5, high-contrast: 7, high-contrast-dark: 7

gap card from page = 2 darker, dark: 5 lighter, high-contrast-dark: 5 lighter
gap raised from card = 3 darker, dark: 5 lighter, high-contrast-dark: 5 lighter
gap row-hover from card, raised = 3 darker, dark: 5 lighter, high-contrast-dark: 5 lighter
gap text-secondary from text = 10 lighter, dark: 10 darker, high-contrast-dark: 10 darker
gap text-hint from text-secondary = 10 lighter, dark: 10 darker, high-contrast: none, high-contrast-dark: none
gap link-hover from link = 10 darker, dark: 10 lighter, high-contrast-dark: 10 lighter
gap button-hover from button = 5 apart, dark: 2 apart
gap button-pressed from button, button-hover = 5 apart, dark: none
