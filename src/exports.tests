import json
import ./sample_designs { theme_of }

fn sample(name: Str) -> Theme {
  theme_of(["role page = pin #00fa0b", "role button-label = blue"], name)
}

test "each theme has its own style sheet, and a block in themes.css" {
  files = style_sheets([sample("light"), sample("dark")])
  expect files.map(file => file.path) == ["css/light.css", "css/dark.css", "themes.css"]

  properties = "\{\n  --color-page: #00fa0b;\n  --color-button-label: #2457d6;\n}\n"
  expect files[0].contents == "/* {notice} */\n:root {properties}"
  expect files[2].contents
    == "/* {notice} */\n[data-theme=\"light\"] {properties}[data-theme=\"dark\"] {properties}"
}

test "a theme's Android file has a color resource for each role" {
  expect android_resources(sample("dark")) == File {
    path: "android/dark/theme_colors.xml",
    contents: """
      <?xml version="1.0" encoding="utf-8"?>
      <!-- {notice} -->
      <resources>
          <color name="theme_page">#00fa0b</color>
          <color name="theme_button_label">#2457d6</color>
      </resources>

      """,
  }
}

test "the asset catalog has a folder for each theme, and a color set for each role" {
  files = apple_catalog([sample("dark")])
  expect files.map(file => file.path) == [
    "apple/Themes.xcassets/Contents.json",
    "apple/Themes.xcassets/dark/Contents.json",
    "apple/Themes.xcassets/dark/page.colorset/Contents.json",
    "apple/Themes.xcassets/dark/button-label.colorset/Contents.json",
  ]
  expect json.parse(files[0].contents).at("info").at("version").int() == 1
  expect json.parse(files[1].contents).at("properties").at("provides-namespace").bool()

  page = json.parse(files[2].contents)
  components = page.at("colors").item(0).at("color").at("components")
  expect components.at("red").text() == "0x00"
  expect components.at("green").text() == "0xFA"
  expect components.at("blue").text() == "0x0B"
}
