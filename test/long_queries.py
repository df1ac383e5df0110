#!/usr/bin/env python3
# Runs the built program, $PROGRAM, on the longest lists and the densest citations of a million words.
import collections
import os
import random
import re
import resource
import subprocess

WORDS = 1_000_000
SIZE = WORDS * 6


def run(*arguments, input=""):
    return subprocess.run(
        [os.environ["PROGRAM"], *arguments],
        input=input, capture_output=True, encoding="utf-8", check=True,
    )


def add(name, rows):
    run("add", "saga", name, "-", "--labels", input="".join("%d %d\t%s\n" % row for row in rows))


def explained(query, *options):
    result = run("query", "saga", query, "--explain", *options)
    searches = re.search(r"([\d,]+) searches in all", result.stderr)[1]
    return result.stdout, int(searches.replace(",", ""))


def cited(layer):
    before = resource.getrusage(resource.RUSAGE_CHILDREN)
    lines = run("query", "saga", "word", "--cite", layer).stdout.splitlines()
    after = resource.getrusage(resource.RUSAGE_CHILDREN)
    return lines, after.ru_utime + after.ru_stime - before.ru_utime - before.ru_stime


random.seed(1)
run("init", "saga", "-", input="þáttr " * WORDS)
words = [(at, at + 5, f"w{int(50_000 ** random.random())}") for at in range(0, SIZE, 6)]
add("word", words)

# Run as they're written, these would take hundreds of searches for each word.
common = collections.Counter(form for _, _, form in words).most_common(999)
operands = [f"word[{form}]" for form, _ in common]
listed = sum(count for _, count in common)
for query, count in [
    (" or ".join(operands), listed),
    (" or (".join(reversed(operands)) + ")" * 998, listed),
    (f"word except ({' or '.join(operands)})", WORDS - listed),
    (" except ".join(["word"] + operands), WORDS - listed),
]:
    output, searches = explained(query, "--count")
    assert int(output) == count and searches < 40 * WORDS, (output, searches)

    output, searches = explained(query, "--limit", "5")
    assert output.count("\n") == 5 and searches < 100_000, (output, searches)

# Thousands of these overlap each word, and one of their three labels is on a single span.
threads = [(SIZE // 2, SIZE // 2 + 9, "dream")]
for _ in range(9999):
    threads.append((*sorted(random.sample(range(SIZE), 2)), random.choice(["feud", "law"])))
threads.sort()
add("thread", threads)

lines, seconds = cited("thread")
for at in [*range(0, WORDS, 10_000), WORDS // 2 + 1, WORDS // 2 + 2]:
    start, end, _ = words[at]
    labels = dict.fromkeys(label for a, b, label in threads if a < end and start < b)
    assert lines[at] == f"{start}\t{end}\t{'; '.join(labels)}\tþáttr", lines[at]

# That takes about as long as citing one span for each word.
assert seconds < 5 * cited("word")[1], seconds
