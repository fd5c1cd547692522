// What each file has to say, byte for byte. Every color here is the Theme's own for that role, so
// files that meet these terms can't disagree. Keep them apart from the code that writes the files.
part of exports

pub spec fn is_own_sheet(file: File, made: Theme) -> Bool {
  file.path == "css/{made.brief.name}.css"
    and file.contents.bytes == "/* {notice} */\n:root ".bytes + css_block(made)
}

pub spec fn is_combined_sheet(file: File, themes: [Theme]) -> Bool {
  file.path == "themes.css"
    and file.contents.bytes
      == "/* {notice} */\n".bytes + themes.flat_map(made => themed_block(made))
}

spec fn themed_block(made: Theme) -> [u8] {
  "[data-theme=\"{made.brief.name}\"] ".bytes + css_block(made)
}

spec fn css_block(made: Theme) -> [u8] {
  "\{\n".bytes + range_list(0, made.colors.size).flat_map(at => css_line(made, at)) + "}\n".bytes
}

spec fn css_line(made: Theme, at: Int) -> [u8] {
  if not (0 <= at < made.colors.size) { return [] }
  "  --color-{made.brief.roles[at].name}: ".bytes + rgb.long_form(made.colors[at]) + ";\n".bytes
}

pub spec fn is_system_sheet(file: File, planned: Cascade) -> Bool {
  file.path == "system.css"
    and file.contents.bytes
      == "/* {notice} */\n:root ".bytes
        + css_block(planned.usual)
        + planned.blocks.flat_map(block => media_block(block))
}

spec fn media_block(block: Block) -> [u8] {
  "@media {media_query(block.setting)} \{\n  :root \{\n".bytes
    + block.roles.flat_map(at => nested_line(block.made, at))
    + "  }\n}\n".bytes
}

spec fn nested_line(made: Theme, at: Int) -> [u8] { "  ".bytes + css_line(made, at) }

pub spec fn is_android_file(file: File, made: Theme) -> Bool {
  lines = range_list(0, made.colors.size).flat_map(at => android_line(made, at))
  file.path == "android/{made.brief.name}/theme_colors.xml"
    and file.contents.bytes == android_start.bytes + lines + "</resources>\n".bytes
}

spec fn android_line(made: Theme, at: Int) -> [u8] {
  if not (0 <= at < made.colors.size) { return [] }
  "    <color name=\"theme_".bytes
    + made.brief.roles[at].name.bytes.replace("-", "_")
    + "\">".bytes
    + rgb.long_form(made.colors[at])
    + "</color>\n".bytes
}

pub spec fn has_color_sets(files: [File], made: Theme) -> Bool {
  every at in 0..made.colors.size {
    any file in files { is_color_set(file, made, at) }
  }
}

pub spec fn is_in_catalog(file: File, themes: [Theme]) -> Bool {
  is_catalog_index(file, themes) or any made in themes {
    any at in 0..made.colors.size { is_color_set(file, made, at) }
  }
}

spec fn is_color_set(file: File, made: Theme, at: Int) -> Bool {
  if not (0 <= at < made.colors.size) { return false }
  color = made.colors[at]
  components =
    apple_line("red", color.red) + apple_line("green", color.green) + apple_line("blue", color.blue)
  file.path == "{catalog}/{made.brief.name}/{made.brief.roles[at].name}.colorset/Contents.json"
    and file.contents.bytes == color_set_start.bytes + components + color_set_end.bytes
}

spec fn apple_line(name: Str, channel: u8) -> [u8] {
  "          \"{name}\": \"0x".bytes
    + rgb.digits_of(channel).map(digit => digit.upper_ascii())
    + "\",\n".bytes
}

// The catalog and each theme's folder in it have one of these, which holds no color.
spec fn is_catalog_index(file: File, themes: [Theme]) -> Bool {
  (file.path == "{catalog}/Contents.json" and file.contents == catalog_index)
    or any made in themes {
      file.path == "{catalog}/{made.brief.name}/Contents.json" and file.contents == namespace_index
    }
}
