// The files that programs read. None of them works out a color: each spells the ones in a Theme.
// Names need no escaping, since a design file allows only letters, digits and hyphens in them.
import ./rgb { Rgb }
import ./theme { Theme }

// `path` is relative to the output folder.
pub data File { path: Text, contents: Text }

const notice = "Generated by rolecolors. Edit the design file instead."

// Returns a sheet for each theme, and one with them all for pages that switch by an attribute.
pub fn style_sheets(themes: [Theme]) -> List<File> {
  var files = List<File>(), combined = "/* {notice} */\n"
  for made in themes {
    contents = "/* {notice} */\n{css_rule(":root", made)}"
    files.push(File { path: "css/{made.brief.name}.css", contents })
    combined.add(css_rule("[data-theme=\"{made.brief.name}\"]", made))
  }

  files + [File { path: "themes.css", contents: combined }]
}

fn css_rule(selector: Str, made: Theme) -> Text {
  var rule = "{selector} \{\n"
  for at, role in made.brief.roles {
    rule.add("  --color-{role.name}: {made.colors[at].hex()};\n")
  }

  rule + "}\n"
}

// The prefix keeps a role such as `switch` from becoming a Java keyword.
pub fn android_resources(made: Theme) -> File {
  var xml = "<?xml version=\"1.0\" encoding=\"utf-8\"?>\n<!-- {notice} -->\n<resources>\n"
  for at, role in made.brief.roles {
    name = "theme_{role.name.replace("-", "_")}"
    xml.add("    <color name=\"{name}\">{made.colors[at].hex()}</color>\n")
  }

  File { path: "android/{made.brief.name}/theme_colors.xml", contents: xml + "</resources>\n" }
}

const catalog = "apple/Themes.xcassets"
const catalog_info = `"info": { "author": "rolecolors", "version": 1 }`

// Returns an Xcode asset catalog with a namespace for each theme.
pub fn apple_catalog(themes: [Theme]) -> List<File> {
  var files: List<File> = [
    File { path: "{catalog}/Contents.json", contents: "\{ {catalog_info} }\n" },
  ]
  for made in themes {
    folder = "{catalog}/{made.brief.name}"
    namespace = "\{ {catalog_info}, \"properties\": \{ \"provides-namespace\": true } }\n"
    files.push(File { path: "{folder}/Contents.json", contents: namespace })
    for at, role in made.brief.roles {
      path = "{folder}/{role.name}.colorset/Contents.json"
      files.push(File { path, contents: color_set(made.colors[at]) })
    }
  }

  files
}

// Xcode also takes fractions, but those would have to be rounded.
fn color_set(color: Rgb) -> Text {
  """
    \{
      "colors": [
        \{
          "idiom": "universal",
          "color": \{
            "color-space": "srgb",
            "components": \{
              "red": "0x{rgb.channel_hex(color.red).upper_ascii()}",
              "green": "0x{rgb.channel_hex(color.green).upper_ascii()}",
              "blue": "0x{rgb.channel_hex(color.blue).upper_ascii()}",
              "alpha": "1.000"
            }
          }
        }
      ],
      {catalog_info}
    }

    """
}
