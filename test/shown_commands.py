#!/usr/bin/env python3
# Gives lines to `stet eval` as a programmer would, to look at the sample and at the Peat assembly.
# It starts their scene by itself, so no test in src/ would notice if it started the wrong one.
import os, pathlib, shutil, subprocess

TOP = pathlib.Path(__file__).resolve().parent.parent
BROWSERS = ["chrome-headless-shell", "chromium", "chromium-browser", "google-chrome"]


# Returns how each line ended. What it changed is indented below that, and is left out.
def endings(*lines):
    command = ["stet", "eval", "src/main.stet"]
    run = subprocess.run(command, input="\n".join(lines), cwd=TOP, text=True, capture_output=True)
    assert run.returncode == 0, run.stdout + run.stderr
    return [line.partition(" => ")[2] for line in run.stdout.splitlines() if line[:1].strip()]


def expect_ending(expected, *lines):
    found = endings(*lines)
    assert found == [expected], f"{lines[-1]} => {found}"


def expect_picture(name, tab):
    picture = TOP / "tmp" / "screenshots" / f"{name}.png"
    picture.unlink(missing_ok=True)
    expect_ending("ok", f'{tab}.screenshot("{name}")')
    assert picture.read_bytes().startswith(b"\x89PNG")


if not any(map(shutil.which, BROWSERS)):
    pathlib.Path(os.environ["SKIP_FILE"]).write_text("A screenshot needs Chromium.")
    raise SystemExit

expect_picture("record", 'sample_assembly().member.open_tab("/")')
expect_picture("board", 'sample_assembly().secretariat.open_tab("/discussions")')
expect_picture("attendance", 'sample_assembly().facilitator.open_tab("/attendance")')
expect_ending(
    "true",
    'shown = sample_assembly().member.open_tab("/").screen(); '
    'shown.contains("Dervla · Table 1") and shown.contains("You have 1 viewpoint to catch up on")',
)
expect_ending(
    "one_side",
    "import ./peat_day { set_up_peat_day }",
    "d = set_up_peat_day(); d.mark_present(d.ann_id, [d.a]); "
    "d.ann.send(Server.catching_up.mine()).topics[0].standing",
)
