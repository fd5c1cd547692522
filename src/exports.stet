// The files that programs read. None of them works out a color: each spells the ones in a Theme.
// Names need no escaping, since a design file allows only letters, digits and hyphens in them.
import ./theme { Theme }

// `path` is relative to the output folder.
pub data File { path: Text, contents: Text }

const notice = "Generated by rolecolors. Edit the design file instead."

// Returns a sheet for each theme, and one with them all for pages that switch by an attribute.
pub fn style_sheets(themes: [Theme]) -> List<File> {
  var files = List<File>(), combined = "/* {notice} */\n"
  for made in themes {
    contents = "/* {notice} */\n{css_rule(":root", made)}"
    files.push(File { path: "css/{made.brief.name}.css", contents })
    combined.add(css_rule("[data-theme=\"{made.brief.name}\"]", made))
  }

  files + [File { path: "themes.css", contents: combined }]
}

fn css_rule(selector: Str, made: Theme) -> Text {
  var rule = "{selector} \{\n"
  for at, role in made.brief.roles {
    rule.add("  --color-{role.name}: {made.colors[at].hex()};\n")
  }

  rule + "}\n"
}
