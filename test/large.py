#!/usr/bin/env python3
# Runs the built program, $PROGRAM, on layers that are too large for one page of an index.
import collections
import random
import subprocess

from program import PROGRAM, add, query, run

WORDS = 2_000_000
WORD = "þáttr "
SIZE = WORDS * len(WORD)


def found(asked, *options):
    lines = query(asked, *options).stdout.splitlines()
    return [tuple(map(int, line.split("\t")[:2])) for line in lines]


def scattered(count, longest, within):
    starts = [random.randrange(within - longest) for _ in range(count)]
    return [(start, start + random.randint(1, longest)) for start in starts]


RELATIONS = {
    "within": lambda a, b: b[0] <= a[0] and a[1] <= b[1],
    "containing": lambda a, b: a[0] <= b[0] and b[1] <= a[1],
    "overlapping": lambda a, b: max(a[0], b[0]) < min(a[1], b[1]),
    "crossing": lambda a, b: a[0] < b[0] < a[1] or a[0] < b[1] < a[1],
    "before/9": lambda a, b: 0 <= b[0] - a[1] <= 9,
    "after/9": lambda a, b: 0 <= a[0] - b[1] <= 9,
}

random.seed(1)
run("init", "saga", "-", input=WORD * WORDS)

# Every relation matches a direct check, in both directions.
verses = scattered(1500, 60, within=50_000)
speeches = scattered(400, 200, within=50_000)
add("verse", verses)
add("speech", speeches)
for name, holds in RELATIONS.items():
    expected = sorted({a for a in verses if any(holds(a, b) for b in speeches)})
    assert found(f"verse {name} speech") == expected, name
    assert found(f"verse {name} speech", "--backward") == expected[::-1], name
    assert found(f"verse not {name} speech") == sorted(set(verses) - set(expected)), name

# A rare layer skips through millions of words, and reads few of their 15,000 pages.
add("word", [(at, at + 5) for at in range(0, SIZE, 6)])
add("name", [(at, at + 11) for at in range(600_000, SIZE, 1_200_000)])
for options in [], ["--backward"]:
    result = query("word within name", "--explain", *options)
    assert [line.split("\t")[2] for line in result.stdout.splitlines()] == ["þáttr"] * 20
    assert result.pages_read() < 40, result.stderr

assert query("word", "--count").stdout == f"{WORDS}\n"

# A span over the whole text doesn't stop the skipping, in either direction.
add("wide", [(at, at + 5) for at in range(0, SIZE, 6)] + [(0, SIZE)])
add("division", [(at, at + SIZE // 10) for at in range(0, SIZE, SIZE // 10)] + [(0, SIZE)])
add("rare", [(1000, 1040), (SIZE // 2, SIZE // 2 + 40)])
add("hand", [(6, SIZE // 2), (SIZE // 2 + 30, SIZE - 6)])
for asked, count in [
    ("wide overlapping rare", 16),
    ("wide containing rare", 1),
    ("wide crossing rare", 4),
    ("(word or division) overlapping rare", 18),
    ("wide not within hand", 8),
]:
    for options in [], ["--backward"]:
        result = query(asked, "--count", "--explain", *options)
        assert int(result.stdout) == count, (asked, result.stdout)
        assert result.searches() < 1000, result.stderr

# Each of these spans contains all of the later ones.
add("doll", [(at * 6, SIZE - at * 6) for at in range(200_000)])
for options in [], ["--backward"]:
    assert query("doll crossing doll", "--count", *options).stdout == "199999\n"

# The deepest queries that are allowed fit on the stack.
assert len(found("name" + " or name" * 999)) == 10
assert len(found("name" + " except rare" * 999)) == 10
assert len(found("name except (" * 999 + "name" + ")" * 999)) == 0
assert len(found("name overlapping (" * 999 + "word" + ")" * 999)) == 10

# Millions of words keep their dictionary forms, which are as uneven as a language's.
forms = [f"orð{int(100_000 ** random.random())}" for _ in range(WORDS)]
forms[WORDS // 2] = "fágæti"
listed = "".join(f"{at * 6}\t{at * 6 + 5}\t{form}\n" for at, form in enumerate(forms))
run("add", "saga", "form", "-", "--labels", input=listed)
assert query("form", "--labels", "form").stdout == listed

counts = sorted(collections.Counter(forms).items())
assert run("labels", "saga", "form").stdout == "".join(f"{form}\t{n}\n" for form, n in counts)
assert found("form[orð77]") == [(at * 6, at * 6 + 5) for at in range(WORDS) if forms[at] == "orð77"]

thousand = " or ".join(f"form[{form}]" for form, _ in counts[-1000:])
assert len(found(thousand)) == sum(n for _, n in counts[-1000:])

summary = run("add", "saga", "form", "-", input=f"0 {SIZE}").stdout
assert summary == f"form: 2,000,001 spans, nested, {len(counts):,} labels\n"

# Finding a rare label and citing it take a small part of the time that a pass over the layer does.
whole_pass = query("form", "--count").seconds
rare = query("form[fágæti]", "--cite", "form")
assert rare.stdout == f"{SIZE // 2}\t{SIZE // 2 + 5}\tfágæti\tþáttr\n"
assert rare.seconds < whole_pass / 5, (rare.seconds, whole_pass)

# So do a few widened passages, at either end or in the middle, and whether or not the words nest.
text = WORD * WORDS
words = [(at, at + 5) for at in range(0, SIZE, 6)]
nearby = words[:20] + words[WORDS // 2 - 20:WORDS // 2 + 20] + words[-20:]
for asked, spans in [("word", nearby), ("wide", nearby + [(0, SIZE)])]:
    passages = sorted({(max(start - 40, 0), min(end + 40, SIZE)) for start, end in spans})
    for options, expected in [
        ([], passages),
        (["--backward"], passages[::-1]),
        (["--from", f"{SIZE // 2}"], [it for it in passages if it[0] >= SIZE // 2]),
    ]:
        few = query(asked, "--widen", "40", "--limit", "5", *options)
        lines = [f"{start}\t{end}\t{text[start:end]}\n" for start, end in expected[:5]]
        assert few.stdout == "".join(lines), (asked, options)
        assert few.seconds < whole_pass / 5, (asked, options, few.seconds, whole_pass)

# Millions of spans can widen to the start of the text, and even to one passage.
for width in SIZE // 2, SIZE:
    count = len({(max(a - width, 0), min(b + width, SIZE)) for a, b in words + [(0, SIZE)]})
    for options in [], ["--backward"]:
        result = query("wide", "--widen", f"{width}", "--count", *options)
        assert int(result.stdout) == count, (width, result.stdout)

# A query that has begun printing holds up no change, and sees none. It has far more to print than
# its pipe holds, so it can't end until the rest is read.
command = [PROGRAM, "query", "saga", "word or name"]
with subprocess.Popen(command, stdout=subprocess.PIPE, encoding="utf-8") as reader:
    assert reader.stdout.readline() == "0\t5\tþáttr\n"
    run("add", "saga", "word", "-", "--replace", input="0 1", timeout=60)
    run("drop", "saga", "name", timeout=60)
    assert reader.poll() is None
    assert 1 + sum(1 for _ in reader.stdout) == WORDS + 10
assert reader.returncode == 0
