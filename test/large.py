#!/usr/bin/env python3
"""Runs the built program, $PROGRAM, on long archives of made-up Arabic feeds, one for each way to
misbehave. Common words are shared between stories about as often as in real news. To try more
snapshots for each publisher, pass their number."""
import itertools
import os
import random
import subprocess
import sys
import time
from datetime import datetime, timedelta, timezone
from email.utils import format_datetime

SNAPSHOTS = int(sys.argv[1]) if len(sys.argv) > 1 else 500
FEED_SIZE = 50
START = datetime(2027, 1, 4, 0, 1, tzinfo=timezone.utc)
INTERVAL = timedelta(minutes=15)
FOOTER = "تابعوا آخر الأخبار والتقارير عبر موقعنا وتطبيق الهاتف"

random.seed(1)
VOCABULARY = ["".join(random.choices("ابتثجحخدذرزسشصضطعغفقكلمنهوي", k=5)) for _ in range(30000)]
WEIGHTS = list(itertools.accumulate(1 / rank for rank in range(10, len(VOCABULARY) + 10)))


def prose(words):
    return " ".join(random.choices(VOCABULARY, cum_weights=WEIGHTS, k=words))


STORIES = [(prose(10), prose(50)) for _ in range(SNAPSHOTS + FEED_SIZE)]


def item(publisher, fetch, position):
    number = fetch + FEED_SIZE - 1 - position
    guid, page, (headline, summary) = number, number, STORIES[number]
    date = START + INTERVAL * (fetch - position) - timedelta(minutes=7)
    if publisher == "one-headline":
        headline = "عاجل"
    elif publisher == "one-headline-and-page":
        headline, summary, page = "عاجل", "", "cairo"
    elif publisher == "corrects" and position >= 5:
        summary, date = summary + " تصحيح", date + INTERVAL * 5
    elif publisher == "one-id":
        guid = "same"
    elif publisher == "new-ids":
        guid = f"{number}-{fetch}"
    elif publisher == "creeps":
        date = START + INTERVAL * fetch
    elif publisher == "cairo-as-gmt":
        date += timedelta(hours=2)
    elif publisher == "late-and-ahead-on-tuesdays":
        is_tuesday = (START + INTERVAL * (fetch - position)).weekday() == 1
        date += timedelta(hours=2 if is_tuesday else 0, minutes=-(number % 30))
    body = f"<p>{summary}</p><p>{FOOTER}</p>" if summary else ""
    return (
        f"<item><guid>{guid}</guid><link>https://news.example/{page}</link>"
        f"<title>{headline}</title><pubDate>{format_datetime(date)}</pubDate>"
        f"<description><![CDATA[{body}]]></description></item>\n"
    )


def check(publisher, fault=None):
    os.mkdir(publisher)
    for fetch in range(SNAPSHOTS):
        items = "".join(item(publisher, fetch, position) for position in range(FEED_SIZE))
        name = f"{publisher}/{START + INTERVAL * fetch:%Y%m%dT%H%M%SZ}.xml"
        with open(name, "w", encoding="utf-8") as file:
            file.write(f"<rss><channel>{items}</channel></rss>")

    began = time.monotonic()
    run = subprocess.run([os.environ["PROGRAM"], publisher], capture_output=True, encoding="utf-8")
    print(f"{publisher}: {time.monotonic() - began:.1f} s")
    expected = [f"{publisher}: {'1 fault' if fault else 'no faults'}\n", f" {len(STORIES) - 1:,} stories,"]
    assert run.returncode == (1 if fault else 0), run.stdout + run.stderr
    assert all(text in run.stdout for text in expected + [fault or ""]), run.stdout


check("healthy")
check("one-headline")
check("one-headline-and-page")
check("corrects")
check("one-id", "Recycled identifiers: 1 identifier")
check("new-ids", f"Reissued as new: {len(STORIES) - 3:,} stories")
check("creeps", f"Bumped dates: {len(STORIES) - 3:,} stories")
check("cairo-as-gmt", "Wrong time zone: dates are 2 hours ahead")
check("late-and-ahead-on-tuesdays", "Wrong time zone: dates are 2 hours ahead")


def check_live_page():
    """One long story is updated at every fetch for a month, and then its date is bumped."""
    os.mkdir("live")
    summary, article, fetches = prose(50), prose(500), 30 * 96
    for fetch in range(fetches):
        name = f"live/{START + INTERVAL * fetch:%Y%m%dT%H%M%SZ}.xml"
        with open(name, "w", encoding="utf-8") as file:
            file.write(
                f"<rss><channel><item><guid>gold</guid><link>/gold/1</link><title>أسعار الذهب</title>"
                f"<pubDate>{format_datetime(START + INTERVAL * fetch)}</pubDate>"
                f"<description>{summary}</description>"
                f"<content:encoded>{article} {min(fetch, fetches - 2)}</content:encoded>"
                f"</item></channel></rss>"
            )

    run = subprocess.run([os.environ["PROGRAM"], "live"], capture_output=True, encoding="utf-8", timeout=30)
    assert "Bumped dates: 1 story" in run.stdout, run.stdout + run.stderr


check_live_page()
