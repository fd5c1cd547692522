// All the files of one run.
import ./cascade { Cascade }
import ./design { Scale }
import ./exports { File }
import ./swatches
import ./theme { Theme, Verdict }

// Says that each theme that was made is in every kind of file, that any cascade has its sheet, and
// that there's no other file. So only the swatch page can mention a withheld theme.
pub spec fn are_files_for(verdicts: [Verdict], planned: Cascade?, files: [File]) -> Bool {
  themes = verdicts.filter_map(verdict => if verdict is :made(made) { made } else { none })
  (any file in files { exports.is_combined_sheet(file, themes) })
    and (any file in files { is_page(file, themes) })
    and (every made in themes { has_own_files(files, made) })
    and (planned is none or any file in files { is_sheet_for(file, planned) })
    and every file in files { belongs(file, themes) or is_sheet_for(file, planned) }
}

spec fn is_sheet_for(file: File, planned: Cascade?) -> Bool {
  planned is some(found) and exports.is_system_sheet(file, found)
}

spec fn is_page(file: File, themes: [Theme]) -> Bool {
  file.path == "swatches.html" and every made in themes { swatches.is_shown(made, file.contents) }
}

spec fn has_own_files(files: [File], made: Theme) -> Bool {
  (any file in files { exports.is_own_sheet(file, made) })
    and (any file in files { exports.is_android_file(file, made) })
    and exports.has_color_sets(files, made)
}

spec fn belongs(file: File, themes: [Theme]) -> Bool {
  exports.is_combined_sheet(file, themes)
    or is_page(file, themes)
    or exports.is_in_catalog(file, themes)
    or any made in themes {
      exports.is_own_sheet(file, made) or exports.is_android_file(file, made)
    }
}

pub fn files_for(scales: [Scale], verdicts: [Verdict], planned: Cascade?) -> List<File> {
  claim are_files_for(verdicts, planned, result)

  var files = theme_files(scales, verdicts)
  if planned is some(found) { files.push(exports.system_sheet(found)) }
  files
}

fn theme_files(scales: [Scale], verdicts: [Verdict]) -> List<File> {
  claim are_files_for(verdicts, none, result)

  themes = verdicts.filter_map(verdict => if verdict is :made(made) { made } else { none })
  exports.style_sheets(themes)
    + themes.map(exports.android_resources)
    + exports.apple_catalog(themes)
    + [swatches.page(scales, verdicts)]
}
