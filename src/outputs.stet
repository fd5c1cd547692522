// All the files of one run.
import ./design { Scale }
import ./exports { File }
import ./swatches
import ./theme { Verdict }

pub fn files_for(scales: [Scale], verdicts: [Verdict]) -> List<File> {
  themes = verdicts.filter_map(verdict => if verdict is :made(made) { made } else { none })
  exports.style_sheets(themes)
    + themes.map(exports.android_resources)
    + exports.apple_catalog(themes)
    + [swatches.page(scales, verdicts)]
}
