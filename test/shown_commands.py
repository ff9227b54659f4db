#!/usr/bin/env python3
# Runs each `stet eval` and `stet doc` command that the project shows, as it's shown, and tries each
# assembly in `stet eval`. That picks its own scene, so no test in src/ would notice a wrong one.
import os, pathlib, re, shutil, subprocess

TOP = pathlib.Path(__file__).resolve().parent.parent
GUIDES = ["README.md", "AGENTS.md", "NOTES.md"]
CODE = ["package.stet", "src/*.stet", "src/*.tests", "share/*.stet", "site/src/*.stet"]
BROWSERS = ["chrome-headless-shell", "chromium", "chromium-browser", "google-chrome"]


def find_in_project(pattern):
    texts = [path.read_text("utf-8") for files in GUIDES + CODE for path in TOP.glob(files)]
    found = {match for text in texts for match in re.findall(pattern, text, re.MULTILINE)}
    assert found, f"nothing matches {pattern}"
    return sorted(found)


def run(command, lines=()):
    ran = subprocess.run(
        command, shell=True, input="\n".join(lines), cwd=TOP, text=True, capture_output=True
    )
    assert ran.returncode == 0, f"{command}\n{ran.stdout}{ran.stderr}"
    return ran.stdout


# `stet eval` exits with 0 even if a line is stopped, so this reads how each one ended.
def expect_endings(expected, lines=(), command="stet eval src/main.stet"):
    names = re.findall(r'screenshot\("(.+?)"', " ".join([command, *lines]))
    pictures = [TOP / "tmp" / "screenshots" / f"{name}.png" for name in names]
    for picture in pictures:
        picture.unlink(missing_ok=True)

    printed = run(command, lines)
    assert re.findall(r"^\S.*? => (.*)", printed, re.MULTILINE) == expected, f"{command}\n{printed}"
    for picture in pictures:
        assert picture.read_bytes().startswith(b"\x89PNG"), picture


def run_what_is_shown():
    for command in find_in_project(r"stet doc [^`),\n]+"):
        run(command)
    for command in find_in_project(r"(?:echo '.*' \| )?stet eval \S+\.stet[^`\n]*"):
        expect_endings(["ok"], command=command)


def start_every_assembly():
    names = find_in_project(r"^pub fn (\w+)\(.*\) -> (?:Assembly|PeatDay) ")
    expect_endings(["ok"] * len(names), [f"_ = {name}()" for name in names])


def look_at_the_assemblies():
    expect_endings(["true", "ok", "ok", "one_side"], [
        'shown = sample_assembly().member.open_tab("/").screen(); '
        'shown.contains("Dervla · Table 1") and shown.contains("You have 1 viewpoint to catch up on")',
        'sample_assembly().secretariat.open_tab("/discussions").screenshot("board")',
        'sample_assembly().facilitator.open_tab("/attendance").screenshot("attendance")',
        "import ./peat_day { set_up_peat_day }",
        "d = set_up_peat_day(); d.mark_present(d.ann_id, [d.a]); "
        "d.ann.send(Server.catching_up.mine()).topics[0].standing",
    ])


if any(map(shutil.which, BROWSERS)):
    start_every_assembly()
    run_what_is_shown()
    look_at_the_assemblies()
else:
    pathlib.Path(os.environ["SKIP_FILE"]).write_text("A screenshot needs Chromium.")
