#!/usr/bin/env python3
# Runs the built program, $PROGRAM, on the longest lists and the densest citations of a million words.
import collections
import random

from program import add, query, run

WORDS = 1_000_000
SIZE = WORDS * 6

random.seed(1)
run("init", "saga", "-", input="þáttr " * WORDS)
words = [(at, at + 5, f"w{int(50_000 ** random.random())}") for at in range(0, SIZE, 6)]
add("word", words, "--labels")

# Run as they're written, these would take hundreds of searches for each word.
common = collections.Counter(form for _, _, form in words).most_common(999)
operands = [f"word[{form}]" for form, _ in common]
listed = sum(count for _, count in common)
for asked, count in [
    (" or ".join(operands), listed),
    (" or (".join(reversed(operands)) + ")" * 998, listed),
    (f"word except ({' or '.join(operands)})", WORDS - listed),
    (" except ".join(["word"] + operands), WORDS - listed),
]:
    whole = query(asked, "--explain", "--count")
    assert int(whole.stdout) == count, whole.stdout
    assert whole.searches() < 40 * WORDS, whole.searches()

    first = query(asked, "--explain", "--limit", "5")
    assert first.stdout.count("\n") == 5, first.stdout
    assert first.searches() < 100_000, first.searches()

# Thousands of these overlap each word, and one of their three labels is on a single span.
threads = [(SIZE // 2, SIZE // 2 + 9, "dream")]
for _ in range(9999):
    threads.append((*sorted(random.sample(range(SIZE), 2)), random.choice(["feud", "law"])))
threads.sort()
add("thread", threads, "--labels")

cited = query("word", "--cite", "thread")
lines = cited.stdout.splitlines()
for at in [*range(0, WORDS, 10_000), WORDS // 2 + 1, WORDS // 2 + 2]:
    start, end, _ = words[at]
    labels = dict.fromkeys(label for a, b, label in threads if a < end and start < b)
    assert lines[at] == f"{start}\t{end}\t{'; '.join(labels)}\tþáttr", lines[at]

# That takes about as long as citing one span for each word.
assert cited.seconds < 5 * query("word", "--cite", "word").seconds, cited.seconds
