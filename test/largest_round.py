#!/usr/bin/env python3
"""Has eight people spell the largest allowed round at once on the built server, and checks its
tallies against a count that's made here. Then it saves an alphabet that's full of exceptions."""
import collections
import concurrent.futures
import json
import os
import pathlib
import random
import re
import subprocess
import time
import unicodedata
import urllib.request

PEOPLE, WORDS, SOUNDS_PER_WORD = 8, 200, 16
WAYS = ["e", "E", "e ", "\u00e9", "e\u0301", "ng", "ŋ" * 12, "'", "\u2019", "", "\u200b"]
LOOKS = {"\u2019": "'", "\u200b": ""}
PASSWORD = "a-long-password"
LOG = pathlib.Path("server.log")


def client():
    opener = urllib.request.build_opener(
        urllib.request.ProxyHandler({}), urllib.request.HTTPCookieProcessor()
    )

    def call(export, **arguments):
        request = urllib.request.Request(
            f"{os.environ['URL'].rstrip('/')}/_calls/{export}",
            json.dumps(arguments).encode(),
            {"content-type": "application/json"},
        )
        return json.loads(opener.open(request, timeout=60).read() or "null")

    return call


def logged(pattern, index=0):
    for _ in range(600):
        found = re.findall(pattern, LOG.read_text(errors="replace"))
        if len(found) > index:
            return found[index]
        time.sleep(0.1)
    raise SystemExit(f"The server never logged {pattern}")


def signed_in(email):
    call = client()
    call("account/sign_in", email=email, password=PASSWORD)
    return call


def invited(facilitator, number):
    email = f"speaker{number}@example.com"
    facilitator("people/invite", name=f"Speaker {number}", email=email, role="speaker")
    client()("reset/set_password", code=logged(r"/reset#([\w.-]+)", number), password=PASSWORD)
    return signed_in(email)


def opened_round(facilitator):
    symbols = [f"s{number}" for number in range(80)]
    choose = random.Random(0).choices
    lines = [f"word {n} = {' '.join(choose(symbols, k=SOUNDS_PER_WORD))}" for n in range(WORDS)]
    round_id = facilitator("rounds/create", details={"title": "Large", "instructions": "", "keys": ""})
    facilitator("words/add_list", id=round_id, lines="\n".join(lines))
    facilitator("rounds/open", seen=facilitator("rounds/one", id=round_id))
    return round_id


def spell_all(speaker, round_id, seed):
    counts, choose = collections.Counter(), random.Random(seed).choices
    for own in speaker("spelling/mine", id=round_id):
        typed = choose(WAYS, k=SOUNDS_PER_WORD)
        change = {"was": own["spelling"], "now": typed}
        assert speaker("spelling/save", id=round_id, word_id=own["word"]["id"], change=change) == typed
        for sound, letters in zip(own["word"]["sounds"], typed):
            counts[sound, unicodedata.normalize("NFC", letters.strip())] += 1
    return counts


def save_full_alphabet(facilitator, round_id, sounds):
    """Each sound has six exceptions, whose sides name every sound."""
    side = {"has_edge": True, "sounds": sounds}
    choices = [
        {
            "sound": sound,
            "letters": "e",
            "exceptions": [
                {"id": 6 * row + n, "letters": "ŋ" * 12, "left": side, "right": side} for n in range(6)
            ],
        }
        for row, sound in enumerate(sounds)
    ]
    was, now = ({"name": name, "note": "", "choices": choices} for name in ["Full", "Renamed"])
    started = time.monotonic()
    ids = {"round_id": round_id, "id": facilitator("alphabets/create", round_id=round_id, alphabet=was)}
    assert facilitator("alphabets/update", **ids, change={"was": was, "now": now}) == now
    assert facilitator("alphabets/one", **ids)["alphabet"] == now
    print(f"Saving the alphabet twice took {time.monotonic() - started:.3f} s.")


def check():
    facilitator = signed_in("admin@example.com")
    round_id = opened_round(facilitator)
    speakers = [invited(facilitator, number) for number in range(PEOPLE)]
    with concurrent.futures.ThreadPoolExecutor(PEOPLE) as pool:
        counts = pool.map(spell_all, speakers, [round_id] * PEOPLE, range(PEOPLE))
    expected = sum(counts, collections.Counter())

    facilitator("rounds/close", id=round_id)
    started = time.monotonic()
    results = facilitator("results/of_round", id=round_id)
    print(f"Tallying took {time.monotonic() - started:.3f} s.")
    assert results["speakers"] == PEOPLE
    assert expected == {
        (tally["sound"], form["letters"]): form["times"]
        for tally in results["sounds"]
        for count in tally["counts"]
        for form in count["forms"]
    }
    rows = collections.Counter()
    for (sound, form), times in expected.items():
        rows[sound, LOOKS.get(form, form)] += times
    assert sorted(rows.items()) == sorted(
        ((tally["sound"], LOOKS.get(count["letters"], count["letters"])), count["times"])
        for tally in results["sounds"]
        for count in tally["counts"]
    )
    assert len(facilitator("sheet/of_round", id=round_id).splitlines()) == 1 + PEOPLE * WORDS
    assert facilitator("sheet/altered_words", id=round_id) == []
    save_full_alphabet(facilitator, round_id, [tally["sound"] for tally in results["sounds"]])


settings = {"ADMIN_EMAIL": "admin@example.com", "ADMIN_PASSWORD": PASSWORD, "SMTP": "log"}
with LOG.open("w") as log:
    server = subprocess.Popen([os.environ["PROGRAM"]], env=os.environ | settings, stdout=log, stderr=log)
try:
    logged(r"ready \d+")
    check()
finally:
    server.terminate()
    server.wait()
