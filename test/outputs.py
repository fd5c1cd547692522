#!/usr/bin/env python3
"""Runs the built program, reads every file back with parsers that aren't its own, and checks that
the files agree, that pins are kept, that each pairing has its contrast, and that each gap is met.

The tests are at the end. Each runs in an empty folder of its own, so their order doesn't matter."""
import hashlib
import json
import os
import random
import re
import subprocess
import tempfile
from pathlib import Path
from xml.etree import ElementTree

EXAMPLES = Path(__file__).resolve().parent.parent / "examples"
OUT = Path("out/color-themes")

# The `let` lines that give WCAG 2's contrast, for the designs that are generated here.
WCAG_FORMULA = "\n".join(re.findall(r"^let .*", (EXAMPLES / "harbor.design").read_text(), re.M))

# The limit in seconds for a run that should take one or two. It leaves room for a slow, busy machine.
PATIENCE = 30

# The preferred tones of twenty surfaces and forty texts, in a light theme.
SURFACE_TONES = [100 - n % 5 * 5 for n in range(20)]
TEXT_TONES = [20 + n % 5 * 10 for n in range(40)]


def example(name):
    return (EXAMPLES / f"{name}.design").read_text()


def channels(color):
    return [value / 255 for value in bytes.fromhex(color[1:])]


def luminance(color):
    r, g, b = (c / 12.92 if c <= 0.04045 else ((c + 0.055) / 1.055) ** 2.4 for c in channels(color))
    return 0.2126 * r + 0.7152 * g + 0.0722 * b


def tone_of(color):
    y = luminance(color)
    tone = round(116 * y ** (1 / 3) - 16 if y > 216 / 24389 else y * 24389 / 27)
    return tone if color in ("#000000", "#ffffff") else min(max(tone, 1), 99)


def wcag(*colors):
    darker, lighter = sorted(map(luminance, colors))
    return (lighter + 0.05) / (darker + 0.05)


def apca(text, background):
    def luminance(color):
        r, g, b = (c**2.4 for c in channels(color))
        y = 0.2126729 * r + 0.7151522 * g + 0.0721750 * b
        return y + max(0.022 - y, 0) ** 1.414

    t, b = luminance(text), luminance(background)
    raw = abs(b**0.56 - t**0.57 if b > t else b**0.65 - t**0.62) * 1.14
    return 0 if raw < 0.1 else (raw - 0.027) * 100


def css_colors(rule):
    return dict(re.findall(r"--color-([\w-]+): (#\w{6});", rule))


def android_colors(path):
    root = ElementTree.parse(path).getroot()
    return {color.get("name")[len("theme_") :].replace("_", "-"): color.text for color in root}


def apple_color(folder):
    parts = json.loads((folder / "Contents.json").read_text())["colors"][0]["color"]["components"]
    return "#" + bytes(int(parts[name], 16) for name in ("red", "green", "blue")).hex()


def swatch_colors(section):
    tile = r'rgb\((\d+), (\d+), (\d+)\)"></div>\s*<b>([\w-]+)</b><code>(#\w{6})'
    colors = {}
    for *shown, role, label in re.findall(tile, section):
        assert "#" + bytes(map(int, shown)).hex() == label, role
        colors[role] = label
    return colors


def swatch_samples():
    """Returns the roles and the colors of each theme's pairing samples."""

    def color(numbers):
        return "#" + bytes(map(int, numbers.split(","))).hex()

    sample = r'rgb\(([^)]*)\)">\s*<span style="color: rgb\(([^)]*)\).*\s*<b>([\w-]+) on ([\w-]+)</b>'
    page = (OUT / "swatches.html").read_text()
    return {
        theme: [(fg, bg, color(ink), color(paper)) for paper, ink, fg, bg in re.findall(sample, section)]
        for theme, section in re.findall(r"<h2>([\w-]+)</h2>(.*?)</section>", page, re.S)
    }


def read_themes():
    """Returns each theme's colors, after checking that all five kinds of file give the same."""
    sheets = {path.stem: css_colors(path.read_text()) for path in OUT.glob("css/*.css")}
    rules = re.findall(r'data-theme="([\w-]+)"\] \{(.*?)\}', (OUT / "themes.css").read_text(), re.S)
    page = (OUT / "swatches.html").read_text()
    sections = re.findall(r"<h2>([\w-]+)</h2>\s*<h3>Roles(.*?)</section>", page, re.S)

    assert sheets == {theme: css_colors(rule) for theme, rule in rules}
    assert sheets == {theme: swatch_colors(section) for theme, section in sections}
    assert sheets == {path.parent.name: android_colors(path) for path in OUT.glob("android/*/*.xml")}
    assert sheets == {
        theme.name: {role.stem: apple_color(role) for role in theme.glob("*.colorset")}
        for theme in OUT.glob("apple/Themes.xcassets/*")
        if theme.is_dir()
    }
    return sheets


def check_gaps(text, theme, colors):
    """Returns how many gaps the design gives this theme, after checking that each is met."""
    count = 0
    for roles, others, usual, exceptions in re.findall(r"^gap (.*) from (.*) = ([\w ]+)(.*)", text, re.M):
        spacing = dict(re.findall(r"([\w-]+): ([\w ]+)", exceptions)).get(theme, usual)
        if spacing == "none":
            continue
        needed, direction = spacing.split()
        for role in roles.split(", "):
            for other in others.split(", "):
                above = tone_of(colors[role]) - tone_of(colors[other])
                width = {"darker": -above, "lighter": above, "apart": abs(above)}[direction]
                assert width >= int(needed), (theme, role, other)
                count += 1
    return count


def check_system_sheet(text, themes, report):
    """Checks that each kind of visitor sees one whole theme, and that the report counts the colors."""
    statement = re.search(r"^system ([\w-]+)(.*)", text, re.M)
    assert (OUT / "system.css").exists() == bool(statement)
    if not statement:
        return
    usual = statement[1]
    named = {key: name for key, name in re.findall(r"([\w-]+): ([\w-]+)", statement[2]) if name in themes}
    start, *rules = (OUT / "system.css").read_text().split("@media ")
    assert start == (OUT / f"css/{usual}.css").read_text()

    dark, more = "(prefers-color-scheme: dark)", "(prefers-contrast: more)"
    settings = {dark: "dark", more: "contrast", f"{dark} and {more}": "dark-contrast"}
    blocks = [(settings[rule.split(" {")[0]], css_colors(rule)) for rule in rules]
    for matched in [], ["dark"], ["contrast"], ["dark", "contrast", "dark-contrast"]:
        seen = css_colors(start)
        for setting, colors in blocks:
            if setting in matched:
                seen.update(colors)
        expected = [usual] + [named[setting] for setting in matched if setting in named]
        assert seen == themes[expected[-1]], matched

    counts = "".join(f", {len(colors):,} from {named[setting]}" for setting, colors in blocks)
    assert report.endswith(f"\nsystem.css: {len(themes[usual]):,} colors from {usual}{counts}\n")


def check(text, formula, expected_themes, exit_code=0, seconds=None):
    """Runs a design and checks all that it writes. Returns each theme's colors, and the run."""
    Path("team.design").write_text(text)
    command = [os.environ["PROGRAM"], "team.design", "out"]
    run = subprocess.run(command, capture_output=True, text=True, timeout=seconds)
    assert run.returncode == exit_code, run.stderr
    assert os.listdir("out") == ["color-themes"]
    themes = read_themes()
    assert sorted(themes) == expected_themes, sorted(themes)

    pairs = re.findall(r"^pair (.*) on (.*) = ([\d.]+)(.*)", text, re.M)
    assert pairs
    samples = swatch_samples()
    for theme, colors in themes.items():
        assert list(colors) == re.findall(r"^role (\S+)", text, re.M)
        declared = []
        for foregrounds, backgrounds, usual, exceptions in pairs:
            needed = float(dict(re.findall(r"([\w-]+): ([\d.]+)", exceptions)).get(theme, usual))
            for fg in foregrounds.split(", "):
                for bg in backgrounds.split(", "):
                    assert formula(colors[fg], colors[bg]) >= needed, (theme, fg, bg)
                    declared.append((fg, bg, colors[fg], colors[bg]))
        assert samples[theme] == declared, theme
        heading = re.search(rf"^{theme}: .*?(?: and ([\d,]+) gaps?)? met$", run.stdout, re.M)
        assert f"{check_gaps(text, theme, colors):,}" == (heading[1] or "0"), theme
    check_system_sheet(text, themes, run.stdout)
    return themes, run


def large_design():
    """Returns some 3,000 roles on six surfaces. In the theme `broken`, three of them conflict."""
    rng = random.Random(1)
    lines = [WCAG_FORMULA]
    lines += [f"color c{n} = #{rng.randrange(1 << 24):06x}" for n in range(10)]
    lines.append("themes light, dark, broken")
    surfaces = [f"surface-{n}" for n in range(6)]
    for surface in surfaces:
        lines.append(f"role {surface} = c0 {rng.randint(85, 100)}, dark: c1 {rng.randint(5, 25)}")
    for n in range(1000):
        for role, tone in ("text", rng.randint(30, 70)), ("button", rng.randint(35, 70)), ("label", 100):
            lines.append(f"role {role}-{n} = c{rng.randrange(10)} {tone}")
        below = ", ".join(rng.sample(surfaces, rng.randint(1, 6)))
        lines += [
            f"pair text-{n} on {below} = 4.5",
            f"pair button-{n} on {below} = 3",
            f"pair label-{n} on button-{n} = 4.5",
        ]
    lines.append("pair text-7, text-8 on text-9 = 1, broken: 7\npair text-7 on text-8 = 1, broken: 7")
    return "\n".join(lines)


def large_design_with_gaps():
    """Adds a hover to each of the large design's buttons, and sets its surfaces in steps."""
    lines = [large_design()]
    lines += [f"gap surface-{n + 1} from surface-{n} = 2 darker, dark: 2 lighter" for n in range(5)]
    for n in range(1000):
        lines += [
            f"role hover-{n} = c{n % 10} 45",
            f"pair label-{n} on hover-{n} = 4.5",
            f"gap hover-{n} from button-{n} = 5 darker, dark: 5 apart",
        ]
    return "\n".join(lines)


def tangled_design():
    """Returns roles that sit on each other at random, which the usual effort isn't enough for."""
    rng = random.Random(1)
    lines = [WCAG_FORMULA]
    lines += ["color gray = #777", "themes only"]
    lines += [f"role r{n} = gray {rng.randint(0, 100)}" for n in range(80)]
    lines += ["pair r{} on r{} = 2".format(*rng.sample(range(80), 2)) for _ in range(240)]
    return "\n".join(lines)


def texts_on_surfaces(houses, surfaces, texts, needed):
    """Returns a design with every tone as a shade. A role is a house color's position and a tone in light."""
    lines = [WCAG_FORMULA]
    lines.append("shades " + ", ".join(map(str, range(101))))
    lines += [f"color c{n} = {house}" for n, house in enumerate(houses)]
    lines.append("themes light, dark")
    names = {}
    for kind, roles in ("surface", surfaces), ("text", texts):
        lines += [f"role {kind}{at} = c{n} {tone}, dark: c{n} {100 - tone}" for at, (n, tone) in enumerate(roles)]
        names[kind] = ", ".join(f"{kind}{at}" for at in range(len(roles)))
    lines.append(f"pair {names['text']} on {names['surface']} = {needed}")
    return "\n".join(lines)


def least_by_limits(darker, lighter, needed):
    """Returns the least sum of squared distances that keeps one kind of role below some luminance, and
    the other far enough above it. A role is a house color's position and a tone."""
    rows = (OUT / "swatches.html").read_text().split("<h2>Scales</h2>")[1].split("<h3>")[1:]
    scales = [{int(tone): luminance(color) for tone, color in swatch_colors(row).items()} for row in rows]
    sums = []
    for limit in {y for scale in scales for y in scale.values()}:
        below = [[t for t, y in scale.items() if y <= limit] for scale in scales]
        above = [[t for t, y in scale.items() if (y + 0.05) / (limit + 0.05) >= needed] for scale in scales]
        if all(above):
            sums.append(
                sum(max(tone - max(below[n]), 0) ** 2 for n, tone in darker)
                + sum(max(min(above[n]) - tone, 0) ** 2 for n, tone in lighter)
            )
    return min(sums)


def check_texts_on_surfaces(seed):
    """Checks that a random design of that kind soon has its closest shades, and doesn't doubt them."""
    rng = random.Random(seed)
    houses = [f"#{rng.randrange(1 << 24):06x}" for _ in range(rng.choice([1, 1, 2, 4]))]
    surfaces = [(rng.randrange(len(houses)), rng.randint(75, 100)) for _ in range(rng.randint(10, 30))]
    texts = [(rng.randrange(len(houses)), rng.randint(10, 60)) for _ in range(rng.randint(10, 50))]
    needed = rng.choice([3, 4.5, 7])
    design = texts_on_surfaces(houses, surfaces, texts, needed)
    themes, run = check(design, wcag, ["dark", "light"], seconds=PATIENCE)
    assert "closer shades" not in run.stdout, seed

    night_surfaces, night_texts = ([(n, 100 - tone) for n, tone in roles] for roles in (surfaces, texts))
    for theme, roles, least in [
        ("light", surfaces + texts, least_by_limits(texts, surfaces, needed)),
        ("dark", night_surfaces + night_texts, least_by_limits(night_surfaces, night_texts, needed)),
    ]:
        distances = [tone_of(color) - tone for color, (_, tone) in zip(themes[theme].values(), roles)]
        assert sum(distance**2 for distance in distances) == least, (seed, theme)


def check_large(design):
    """Checks a form of the large design, and that only its three roles at fault are blamed."""
    _, run = check(design, wcag, ["dark", "light"], exit_code=1)
    needs = "text-7 on text-9 needs 7; text-8 on text-9 needs 7; text-7 on text-8 needs 7"
    assert run.stderr == f"broken: withheld\n  these can't all be met: {needs}\n", run.stderr


def test_this_scripts_formulas_give_the_published_values():
    assert round(wcag("#767676", "#ffffff"), 2) == 4.54
    assert (round(apca("#888888", "#ffffff"), 2), round(apca("#ffffff", "#888888"), 2)) == (63.06, 68.54)


def test_harbor_example_keeps_its_pins():
    themes, _ = check(example("harbor"), wcag, ["dark", "high-contrast", "light"])
    assert all(colors["badge"] == "#ffcc00" for colors in themes.values())
    assert themes["high-contrast"]["page"] == "#ffffff"


def test_product_example_has_all_four_themes():
    check(example("product"), wcag, ["dark", "high-contrast", "high-contrast-dark", "light"])


def test_apca_example_meets_its_own_formula_and_keeps_its_pin():
    themes, _ = check(example("apca"), apca, ["dark", "light"])
    assert all(colors["button"] == "#7a3e9d" for colors in themes.values())


def test_large_design_blames_only_the_roles_at_fault():
    check_large(large_design())


def test_large_design_with_system_css_replaces_a_small_one_and_is_replaced_whole():
    check(example("harbor"), wcag, ["dark", "high-contrast", "light"])
    check_large(large_design() + "\nsystem light, dark: dark, contrast: light, dark-contrast: broken")
    check(example("apca"), apca, ["dark", "light"])


def test_large_design_with_gaps():
    check_large(large_design_with_gaps())


def test_tangled_design_is_written_with_a_warning():
    _, run = check(tangled_design(), wcag, ["only"])
    assert "closer shades may exist" in run.stdout, run.stdout


def test_random_texts_on_surfaces_soon_have_their_closest_shades():
    for seed in range(12):
        check_texts_on_surfaces(seed)


def test_forty_gray_texts_on_twenty_surfaces_stop_at_the_known_tones():
    surfaces, texts = ([(0, tone) for tone in tones] for tones in (SURFACE_TONES, TEXT_TONES))
    design = texts_on_surfaces(["#777777"], surfaces, texts, 4.5)
    themes, run = check(design, wcag, ["dark", "light"], seconds=PATIENCE)
    assert "closer shades" not in run.stdout, run.stdout

    light = [max(tone, 93) for tone in SURFACE_TONES] + [min(tone, 45) for tone in TEXT_TONES]
    dark = [min(100 - tone, 9) for tone in SURFACE_TONES] + [max(100 - tone, 54) for tone in TEXT_TONES]
    assert list(map(tone_of, themes["light"].values())) == light
    assert list(map(tone_of, themes["dark"].values())) == dark


def test_forty_texts_on_twenty_surfaces_in_nine_colors_are_soon_done():
    houses = "#777777 #2457d6 #da1e28 #24a148 #f1c21b #009d9a #7a3e9d #ff7eb6 #64748b".split()
    surfaces, texts = ([(n % 9, tone) for n, tone in enumerate(tones)] for tones in (SURFACE_TONES, TEXT_TONES))
    check(texts_on_surfaces(houses, surfaces, texts, 4.5), wcag, ["dark", "light"], seconds=PATIENCE)


def test_apca_example_gives_the_same_bytes_as_ever():
    """Pins the report and every file for a design with no gaps and no system statement, so that work on
    a feature can't change what's written for those who don't use it.

    The hash is of the report, and then of each file's contents in the order of their paths. If it fails,
    run examples/apca.design with this build and with the last one that passed, and compare the two
    reports, and the two folders by `diff -r`. If every difference is meant, put the new hash here, and
    say in the commit what changed. Otherwise mend the program."""
    _, run = check(example("apca"), apca, ["dark", "light"])
    contents = [path.read_bytes() for path in sorted(OUT.rglob("*")) if path.is_file()]
    found = hashlib.sha256(run.stdout.encode() + b"".join(contents)).hexdigest()
    pinned = "c50bf02d3a9139529d153e61ba9e827f03d2737ea74277d219a23fe3e43c808c"
    assert found == pinned, f"apca.design's report or files have changed, and now hash to {found}"


def main():
    start = os.getcwd()
    for name, test in list(globals().items()):
        if name.startswith("test_"):
            print(name, flush=True)
            with tempfile.TemporaryDirectory(dir=start) as folder:
                os.chdir(folder)
                test()
                os.chdir(start)


if __name__ == "__main__":
    main()
