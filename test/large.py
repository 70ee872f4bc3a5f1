#!/usr/bin/env python3
"""Runs the built program on a large made-up collection, and on texts of awkward shapes.

The searches and drafts are checked against plain scans that use Python's own Unicode tables. An
argument gives the number of recipes, for timing a larger collection by hand.
"""
import collections
import functools
import itertools
import os
import random
import re
import subprocess
import sys
import time
import unicodedata

TONES = "\u0300\u0301\u0303\u0309\u0323"
STOP = "[.!?…]"
SUGGESTION = r" +([\d,]+)  (.*)  \(see (r\d+):(\d+)\)"
rng = random.Random(1)


def run(*arguments, code=0, timed=True):
    start = time.monotonic()
    done = subprocess.run([os.environ["PROGRAM"], *arguments], capture_output=True)
    if timed:
        print(f"{time.monotonic() - start:6.3f} s  {' '.join(arguments)[:60]}")
    assert done.returncode == code, (done.returncode, done.stderr)
    return done.stdout.decode()


def save(name, text):
    with open(name, "wb") as file:
        file.write(text.encode())


def nfc(text):
    return unicodedata.normalize("NFC", text)


def take_apart(word):
    """Returns the bare letters, and the set of marks. A tone has no position."""
    bare, marks = "", set()
    for c in unicodedata.normalize("NFD", word.lower()).replace("đ", "d\u0335"):
        if unicodedata.combining(c):
            marks.add((c, None if c in TONES else len(bare)))
        else:
            bare += c
    return bare, marks


def make_recipes(count):
    onsets = ["", *"b c ch d đ g h kh l m n ng nh ph r s t th tr v x".split()]
    codas = ["", *"c ch i m n ng nh o p t u".split()]
    parts = itertools.product(onsets, "aăâeêioôơuư", ["", *TONES], codas)
    words = rng.sample(sorted({nfc("".join(each)) for each in parts}), 6000)
    weights = list(itertools.accumulate(1 / (rank + 3) for rank in range(len(words))))
    unmarked = {word: take_apart(word)[0] for word in words}
    recipes = {}
    for number in range(count):
        lines = []
        for _ in range(40):
            line = rng.choices(words, cum_weights=weights, k=rng.randint(3, 20))
            if number % 4 == 0:
                line = [unmarked[word] for word in line]
            ending = rng.choice([".\n", "\r\n", ".\n\n", ", ", rng.choice(["! ", "?", "…) "])])
            lines.append(" ".join(line).capitalize() + ending)
        text = "".join(lines)
        recipes[f"r{number:05}"] = unicodedata.normalize("NFD", text) if number % 7 == 0 else text
    return words, recipes


def stops_in(text):
    """Returns the positions of the syllables that have a sentence's end after them."""
    return {i for i, gap in enumerate(re.findall(r"\w(\W+)", text)) if re.search(STOP, gap)}


def plain_search(phrase, recipes, apart):
    """Returns the places of the sure, the half-marked and the unmarked passages, and the
    spellings in order, each with its count and its first place."""
    typed = [take_apart(word) for word in re.findall(r"\w+", phrase)]
    words = ["|".join(word for word in apart if apart[word][0] == bare) for bare, _ in typed]
    pattern = re.compile(r"\b(?=(" + r"\W+".join(f"(?:{each})" for each in words) + r")\b)")
    sure, half_marked, unmarked, spellings = [], [], [], collections.defaultdict(list)
    for name, text in recipes.items():
        for found in pattern.finditer(text):
            if "\n\n" in found[1] or not stops_in(found[1]) <= stops_in(phrase):
                continue
            pairs = [(t[1], apart[w][1]) for t, w in zip(typed, re.findall(r"\w+", found[1]))]
            place = (name, str(1 + text.count("\n", 0, found.start())))
            if all(mine <= theirs for mine, theirs in pairs):
                sure.append(place)
                if any(mine < theirs for mine, theirs in pairs):
                    spellings[" ".join(found[1].split())].append(place)
            elif not any(theirs for _, theirs in pairs):
                unmarked.append(place)
            elif all(mine <= theirs or theirs <= mine for mine, theirs in pairs):
                half_marked.append(place)
    rows = [(spelling, len(places), places[0]) for spelling, places in spellings.items()]
    return sure, half_marked, unmarked, sorted(rows, key=lambda row: -row[1])


def printed_search(phrase, code, timed):
    sure, half_marked, unmarked, spellings = [], [], [], []
    for section in run("find", phrase, code=code, timed=timed).split("\n\n"):
        heading, _, rows = section.partition("\n")
        if heading.startswith("Spellings"):
            for row in rows.splitlines():
                count, spelling, *place = re.fullmatch(SUGGESTION, row).groups()
                spellings.append((spelling, int(count.replace(",", "")), tuple(place)))
        else:
            places = re.findall(r"^  (r\d+):(\d+): ", rows, re.M)
            sort = unmarked if "without" in heading else half_marked if "missing" in heading else sure
            sort.extend(places)
    return sure, half_marked, unmarked, spellings


def check_opens(spelling, name, line):
    """The spelling has to begin on the first line that `show` prints."""
    shown = nfc(run("show", name, "--line", line, timed=False)).lower()
    found = re.search(r"\b" + r"\s+".join(map(re.escape, spelling.split())) + r"\b", shown)
    assert found and "\n" not in shown[: found.start()], (spelling, name, line)


def check_search(phrase, recipes, apart, timed):
    """Types the phrase with all of its marks, without its tones, with no marks, and with a bar
    on each d, which is one more than some of its passages have."""
    toneless = nfc(re.sub(f"[{TONES}]", "", unicodedata.normalize("NFD", phrase)))
    for typed in dict.fromkeys([phrase, toneless, take_apart(phrase)[0], phrase.replace("d", "đ")]):
        expected = plain_search(typed, recipes, apart)
        printed = printed_search(typed, 0 if any(expected) else 1, timed)
        assert printed == expected, typed
        for spelling, _, place in printed[3][:1] + printed[3][1:][-1:]:
            check_opens(spelling, *place)


def check_drawn_phrases(recipes, apart):
    """Searches for phrases of two to five syllables that are cut from the recipes. One that
    runs past a sentence's end is typed both with its punctuation and without."""
    bare = {
        name: " ".join(apart[word][0] for word in re.findall(r"\w+", text))
        for name, text in recipes.items()
    }
    crossing = 0
    for name in rng.sample(list(recipes), 150):
        written = re.findall(r"\w+\W*", rng.choice(recipes[name].strip().split("\n\n")))
        size = min(rng.randint(2, 5), len(written))
        start = rng.choice([0, len(written) - size, rng.randint(0, len(written) - size)])
        pasted = "".join(written[start : start + size])
        phrase = " ".join(re.findall(r"\w+", pasted))

        # The plain scan is slow, so it only gets the recipes that have the phrase's letters.
        letters = take_apart(phrase)[0]
        likely = {other: text for other, text in recipes.items() if letters in bare[other]}
        check_search(phrase, likely, apart, timed=False)
        if re.search(STOP + r"\W*\w", pasted):
            crossing += 1
            assert plain_search(pasted, likely, apart)[0]
            check_search(pasted, likely, apart, timed=False)
    assert crossing > 0


def stretches_of(text):
    """Yields each stretch as a tuple of its syllables, and a list of their lines and offsets."""
    for number, line in enumerate(text.split("\n"), 1):
        for chain in re.finditer(r"[\w\s]+", line):
            found = list(re.finditer(r"\w+", chain[0]))
            words = tuple(word[0] for word in found)
            places = [(number, chain.start() + word.start()) for word in found]
            for size in [1, 2, 3]:
                for at in range(len(words) - size + 1):
                    yield words[at : at + size], places[at : at + size]


def plain_draft(mine, recipes):
    """Returns the draft and its reasons. All the texts are composed, and have no digits."""
    apart = functools.cache(take_apart)
    letters = functools.cache(lambda words: tuple(apart(word)[0] for word in words))
    written = {letters(words): [] for words, _ in stretches_of(mine)}
    for name, text in recipes.items():
        lines = [re.findall(r"\w+", line) for line in text.split("\n")]
        careful = [2 * sum(bool(apart(word)[1]) for word in line) >= len(line) for line in lines]
        for words, places in stretches_of(text.lower()):
            if careful[places[0][0] - 1] and letters(words) in written:
                written[letters(words)].append((name, words, places))

    @functools.cache
    def sources(words):
        return [
            source
            for source in written[letters(words)]
            if all(apart(a)[1] <= apart(b)[1] for a, b in zip(words, source[1]))
        ]

    @functools.cache
    def poll(stretches):
        votes = {(n, ps[i]): ws[i] for words, i in stretches for n, ws, ps in sources(words)}
        spellings = collections.defaultdict(list)
        for (name, (line, _)), spelling in sorted(votes.items()):
            spellings[spelling].append(f"{name}:{line}")
        rows = [(spelling, len(places), places[0]) for spelling, places in spellings.items()]
        return sorted(rows, key=lambda row: -row[1]), len(votes)

    around = collections.defaultdict(list)
    for words, places in stretches_of(mine):
        for i, place in enumerate(places):
            around[place, words[i]].append((words, i))
    lines, reasons = [list(line) for line in mine.split("\n")], ""
    for ((line, at), word), stretches in sorted(around.items()):
        longest = max((len(words) for words, _ in stretches if sources(words)), default=0)
        rows, total = poll(tuple(each for each in stretches if len(each[0]) == longest))
        if not rows or 5 * rows[0][1] < 4 * total:
            offers = ", ".join(f"{each} ({count:,}, see {place})" for each, count, place in rows)
            reasons += f"{line}: {word} ? {offers or 'not found'}\n"
        elif apart(word)[1] < apart(rows[0][0])[1]:
            spelling, count, place = rows[0]
            new = "".join(b.upper() if a.isupper() else b for a, b in zip(word, spelling))
            lines[line - 1][at : at + len(word)] = new
            reasons += f"{line}: {word} -> {new} ({count:,} of {total:,}, see {place})\n"
    return "\n".join(map("".join, lines)), reasons


def check_draft(recipes):
    """Drafts over 5,000 syllables that are cut from the recipes, with most marks taken off."""
    recipes = {name: nfc(text) for name, text in recipes.items()}
    mine = "Zzz\n"
    while len(mine.split()) < 5000:
        words = re.findall(r"\w+\W+", rng.choice(list(recipes.values())))
        start = rng.randrange(len(words))
        for word in words[start : start + rng.randint(1, 6)]:
            bare = take_apart(word)[0]
            mine += rng.choice([word, bare, bare, bare, bare.capitalize()])
    save("mine", mine)
    run("add", "mine")
    text, reasons = plain_draft(mine, recipes)
    assert all(form in reasons for form in ["->", "), ", "not found"])
    assert run("draft", "mine") == text
    assert run("draft", "mine", "--why") == reasons


def check_repetitive_draft():
    """Every syllable of this draft gets nearly all 800,000 of the other recipes' as its votes."""
    os.mkdir("same")
    for number in range(2000):
        save(f"same/{number:04}", "cá " * 400)
    save("same/mine", "ca " * 5000)
    run("--book", "same.book", "add", *(f"same/{name}" for name in os.listdir("same")))
    start = time.monotonic()
    reasons = run("--book", "same.book", "draft", "mine", "--why").splitlines()
    assert time.monotonic() - start < 2
    ends = [f"1: ca -> cá ({n:,} of {n:,}, see 0000:1)" for n in [796_000, 798_000, 800_000]]
    assert reasons == ends[:2] + ends[2:] * 4996 + ends[1::-1]


def check_collection(count):
    words, recipes = make_recipes(count)
    for name, text in recipes.items():
        save(name, text)
    run("add", *list(recipes)[1:])
    run("add", "r00000")
    print(run("stats"))
    assert os.path.getsize("recipes.book") < 0.35 * sum(map(os.path.getsize, recipes))
    for name in rng.sample(list(recipes), 5):
        assert run("show", name) == recipes[name]

    tidied = {name: nfc(text).lower() for name, text in recipes.items()}
    apart = {word: take_apart(word) for word in words + [take_apart(word)[0] for word in words]}
    for phrase in [words[0], words[2000], f"{words[1]} {words[0]}"]:
        check_search(phrase, tidied, apart, timed=True)
    check_drawn_phrases(tidied, apart)
    run("find", "-n", "10", take_apart(words[0])[0])

    run("remove", "r00001")
    assert run("list").split() == [name for name in recipes if name != "r00001"]
    del recipes["r00001"]
    check_draft(recipes)


def check_shape(name, text, phrase, heading):
    save(name, text)
    book = ["--book", f"{name}.book"]
    run(*book, "add", name)
    assert run(*book, "show", name) == text
    assert run(*book, "find", phrase).startswith(heading)
    assert run(*book, "draft", name) == text


check_collection(int(sys.argv[1]) if len(sys.argv) > 1 else 2000)
check_repetitive_draft()
check_shape("one-line", "phở bò " * 200_000, "bo pho", "199,999 passages found")
check_shape("one-word", "ở" * 1_000_000 + " bò", "bo", "1 passage found")
check_shape("one-gap", "bò" + "," * 3_000_000 + "bò", "bo bo", "1 passage found")
check_shape("one-stop", "bò" + "." * 3_000_000 + "bò", "bo. bo", "1 passage found")
run("--book", "one-stop.book", "find", "bo bo", code=1)
check_shape("many-marks", "a" + "\u0301\u0323" * 100_000, "á", "1 passage found")
check_shape("many-forms", " ".join(map(str, range(300_000))), "299998 299999", "1 passage found")
# Each number there is its own form's number. These are at the ends of each length of code.
for number in [0, 239, 240, 4079, 4080, 65_519, 65_520]:
    found = run("--book", "many-forms.book", "find", str(number))
    assert found.startswith("1 passage found") and f"[{number}]" in found, found
spellings = map("".join, itertools.product("aàáãảạăâ", repeat=5))
check_shape("many-spellings", " ".join(spellings), "aaaaa", "32,768 passages found")
