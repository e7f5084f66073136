#!/usr/bin/env python3
# Checks two compressed PowerPoint files that are far larger than any pitch. Every slide is edited
# and moved, and three leftovers are planted, which have to be the only findings. Then a
# draft with tens of thousands of findings is signed off, and skipped.
import os
import random
import string
import subprocess
import zipfile

SLIDES = 2000
rng = random.Random(1)


def links(targets):
    items = "".join(
        f'<Relationship Id="r{index}" Type="relationships/{kind}" Target="{target}"/>'
        for index, (kind, target) in enumerate(targets)
    )
    return f"<Relationships>{items}</Relationships>"


def save(name, slides):
    ids = "".join(f'<p:sldId r:id="r{index}"/>' for index in range(SLIDES))
    with zipfile.ZipFile(name, "w", zipfile.ZIP_DEFLATED) as archive:
        archive.writestr("_rels/.rels", links([("officeDocument", "main.xml")]))
        archive.writestr("main.xml", f"<presentation><sldIdLst>{ids}</sldIdLst></presentation>")
        archive.writestr("_rels/main.xml.rels", links(("slide", f"{n}.xml") for n in range(SLIDES)))
        for index, lines in enumerate(slides):
            text = "".join(f"<a:p><a:r><a:t>{line}</a:t></a:r></a:p>" for line in lines)
            archive.writestr(f"{index}.xml", f"<p:sld>{text}</p:sld>")


def run(*options):
    arguments = "old.pptx new.pptx --old-names old-names --new-names new-names --standard standard"
    command = [os.environ["PROGRAM"], *arguments.split(), *options]
    return subprocess.run(command, capture_output=True, text=True)


def words(count):
    return " ".join("".join(rng.choices(string.ascii_lowercase, k=8)) for _ in range(count))


def slide(client, topic, last_digit):
    return [f"{client} overview", *topic] + [
        f"Revenue growth of ${rng.randrange(1000)}.{last_digit}m from {words(8)}" for _ in range(20)
    ]


topics = [words(150).split() for _ in range(SLIDES)]
old = [slide("Northwind", topic, 1) for topic in topics]
new = [slide("Bluepeak", topic, 2) for topic in reversed(topics)]
for lines in old[0], new[-1]:
    lines += ["Falcon", "Debt of $77.7m", "Maker of frozen desserts"]

# One of these numbers is planted, but without the word that would approve it.
sparse_rows = [f"{words(1)} | [x] | ${number}.7m | [y]" for number in range(100)]

save("old.pptx", old)
save("new.pptx", new)
for name, text in [
    ("old-names", "Northwind\nFalcon"),
    ("new-names", "Bluepeak"),
    ("standard", "\n\n".join([words(12) for _ in range(200)] + sparse_rows)),
]:
    with open(name, "w") as file:
        file.write(text)

result = run()
assert result.returncode == 1, result.stderr
assert result.stdout == f"""\
slide {SLIDES} (copied from old slide 1)
  old name in text: Falcon
    from: old slide 1, text
  stale figure in text: $77.7m
    here: Debt of $77.7m
    from: old slide 1, text
  stale description in text: Maker of frozen desserts
    from: old slide 1, text

Checked {SLIDES:,} slides: 3 leftovers.
""", result.stdout[:2000]

# Each slide keeps its 20 figures and their wording, and gains a copy of one more figure.
for lines in old:
    lines.append("Taxed at 25.5%")
save("old.pptx", [lines[:1] + lines[151:] for lines in old])
save("new.pptx", [["Bluepeak summary"] + lines[151:] for lines in reversed(old)])
report = run().stdout
count = report.count("\n  stale ")
assert count > 40 * SLIDES, count
with open("signed", "w") as file:
    file.write(report.replace("\n  stale ", "\nok [fine] stale "))

result = run("--signed", "signed")
assert result.returncode == 1, result.stderr
assert result.stdout == f"""\
slide {SLIDES} (copied from old slide 1)
  old name in text: Falcon
    from: old slide 1, text

Checked {SLIDES:,} slides: 1 leftover, {count:,} signed off.
""", result.stdout[:2000]

# Skipping every slide leaves just the old name, however many other titles are tried first.
misses = [option for _ in range(100) for option in ("--skip", words(2))]
result = run("--signed", "signed", "--show-signed", *misses, "--skip", "bluepeak SUM")
assert result.returncode == 1, result.stderr
assert result.stdout == f"""\
slide {SLIDES} (copied from old slide 1)
  old name in text: Falcon
    from: old slide 1, text

Skipped: {", ".join(f"slide {n + 1}" for n in range(SLIDES))}.
Checked {SLIDES:,} slides: 1 leftover.
""", result.stdout[:2000]
