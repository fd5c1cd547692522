// The files that programs read. None of them works out a color: each spells the ones in a Theme.
// Names need no escaping, since a design file allows only letters, digits and hyphens in them.
part exports_meaning

import ./cascade { Block, Cascade }
import ./design { SystemSetting }
import ./rgb
import ./theme { Theme }

// `path` is relative to the output folder.
pub data File { path: Text, contents: Text }

const notice = "Generated by rolecolors. Edit the design file instead."

// Returns a sheet for each theme, and one with them all for pages that switch by an attribute.
pub fn style_sheets(themes: [Theme]) -> List<File> {
  claim result.size == themes.size + 1 and is_combined_sheet(result[themes.size], themes)
  claim every at, made in themes { is_own_sheet(result[at], made) }

  var files = List<File>(), combined = "/* {notice} */\n"
  for done, made in themes {
    invariant files.size == done and every at in 0..done { is_own_sheet(files[at], themes[at]) }
    invariant combined.bytes
      == "/* {notice} */\n".bytes + themes[..done].flat_map(made => themed_block(made))

    block = css_properties(made)
    contents = "/* {notice} */\n:root {block}"
    files.push(File { path: "css/{made.brief.name}.css", contents })
    combined.add("[data-theme=\"{made.brief.name}\"] {block}")
  }

  files + [File { path: "themes.css", contents: combined }]
}

fn css_properties(made: Theme) -> Text {
  claim result.bytes == css_block(made)

  var block = "\{\n"
  for at, role in made.brief.roles {
    invariant block.bytes == "\{\n".bytes + range_list(0, at).flat_map(done => css_line(made, done))

    block.add("  --color-{role.name}: {made.colors[at].hex()};\n")
  }

  block + "}\n"
}

// Returns the sheet for pages that follow their visitor's system settings.
pub fn system_sheet(planned: Cascade) -> File {
  claim is_system_sheet(result, planned)

  usual = "/* {notice} */\n:root {css_properties(planned.usual)}"
  var rules = ""
  for block in planned.blocks { rules.add(media_rule(block)) }

  File { path: "system.css", contents: usual + rules }
}

fn media_rule(block: Block) -> Text {
  claim result.bytes == media_block(block)

  var lines = ""
  for done, at in block.roles {
    invariant lines.bytes == block.roles[..done].flat_map(role => nested_line(block.made, role))

    lines.add("    --color-{block.made.brief.roles[at].name}: {block.made.colors[at].hex()};\n")
  }

  "@media {media_query(block.setting)} \{\n  :root \{\n{lines}  }\n}\n"
}

table media_query(setting: SystemSetting) -> Str {
  :dark          => "(prefers-color-scheme: dark)"
  :contrast      => "(prefers-contrast: more)"
  :dark_contrast => "(prefers-color-scheme: dark) and (prefers-contrast: more)"
}

const android_start = "<?xml version=\"1.0\" encoding=\"utf-8\"?>\n<!-- {notice} -->\n<resources>\n"

// The prefix keeps a role such as `switch` from becoming a Java keyword.
pub fn android_resources(made: Theme) -> File {
  claim is_android_file(result, made)

  var xml = "{android_start}"
  for at, role in made.brief.roles {
    invariant xml.bytes
      == android_start.bytes + range_list(0, at).flat_map(done => android_line(made, done))

    name = "theme_{role.name.replace("-", "_")}"
    xml.add("    <color name=\"{name}\">{made.colors[at].hex()}</color>\n")
  }

  File { path: "android/{made.brief.name}/theme_colors.xml", contents: xml + "</resources>\n" }
}

const catalog = "apple/Themes.xcassets"
const catalog_info = `"info": { "author": "rolecolors", "version": 1 }`
const catalog_index = "\{ {catalog_info} }\n"
const namespace_index = "\{ {catalog_info}, \"properties\": \{ \"provides-namespace\": true } }\n"

// Returns an Xcode asset catalog with a namespace for each theme.
pub fn apple_catalog(themes: [Theme]) -> List<File> {
  claim every made in themes { has_color_sets(result, made) }
  claim every file in result { is_in_catalog(file, themes) }

  var files: List<File> = [File { path: "{catalog}/Contents.json", contents: catalog_index }]
  for made in themes {
    files.push(File {
      path: "{catalog}/{made.brief.name}/Contents.json",
      contents: namespace_index,
    })

    files.append(color_sets(made))
  }

  files
}

const color_set_start = """
  \{
    "colors": [
      \{
        "idiom": "universal",
        "color": \{
          "color-space": "srgb",
          "components": \{

  """

const color_set_end = """
            "alpha": "1.000"
          }
        }
      }
    ],
    {catalog_info}
  }

  """

fn color_sets(made: Theme) -> List<File> {
  claim result.size == made.colors.size
    and every at, file in result { is_color_set(file, made, at) }

  List.filled_by(made.colors.size, at => {
    color = made.colors[at]
    components =
      component("red", color.red) + component("green", color.green) + component("blue", color.blue)
    File {
      path: "{catalog}/{made.brief.name}/{made.brief.roles[at].name}.colorset/Contents.json",
      contents: color_set_start + components + color_set_end,
    }
  })
}

// Xcode also takes fractions, but those would have to be rounded.
fn component(name: Str, channel: u8) -> Text {
  claim result.bytes == apple_line(name, channel)

  "          \"{name}\": \"0x{rgb.channel_hex(channel).upper_ascii()}\",\n"
}
