import ./sample_designs { theme_of }

fn sample(name: Str) -> Theme {
  theme_of(["themes {name}", "role page = pin #00fa0b", "role button-label = blue"])
}

test "style sheets" {
  files = style_sheets([sample("light"), sample("dark")])
  expect files.map(file => file.path) == ["css/light.css", "css/dark.css", "themes.css"]

  properties = "\{\n  --color-page: #00fa0b;\n  --color-button-label: #2457d6;\n}\n"
  expect files[0].contents == "/* {notice} */\n:root {properties}"
  expect files[2].contents
    == "/* {notice} */\n[data-theme=\"light\"] {properties}[data-theme=\"dark\"] {properties}"
}
