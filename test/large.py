#!/usr/bin/env python3
"""Runs the built program, $PROGRAM, on long archives of made-up Arabic feeds, one for each way to
misbehave. Common words are shared between stories about as often as in real news. To try more
snapshots for each publisher, pass their number."""
import itertools
import json
import os
import random
import re
import subprocess
import sys
import time
from datetime import datetime, timedelta, timezone
from email.utils import format_datetime

SNAPSHOTS = int(sys.argv[1]) if len(sys.argv) > 1 else 500
FEED_SIZE = 50
START = datetime(2027, 1, 4, 0, 1, tzinfo=timezone.utc)
INTERVAL = timedelta(minutes=15)
NAME = " - بوابة النيل اليومية"
FOOTER = "تابعوا آخر الأخبار والتقارير عبر موقعنا وتطبيق الهاتف"

random.seed(1)
VOCABULARY = ["".join(random.choices("ابتثجحخدذرزسشصضطعغفقكلمنهوي", k=5)) for _ in range(30000)]
WEIGHTS = list(itertools.accumulate(1 / rank for rank in range(10, len(VOCABULARY) + 10)))


def prose(words):
    return " ".join(random.choices(VOCABULARY, cum_weights=WEIGHTS, k=words))


STORIES = [(prose(10), prose(50)) for _ in range(SNAPSHOTS + FEED_SIZE)]


def item(publisher, fetch, position):
    number = fetch + FEED_SIZE - 1 - position
    guid, page, (headline, summary) = number, number, STORIES[number]
    date = START + INTERVAL * (fetch - position) - timedelta(minutes=7)
    if publisher == "one-headline":
        headline = "عاجل"
    elif publisher in ("one-headline-and-page", "one-headline-and-page-undated"):
        headline, summary, page = "عاجل", "", "cairo"
    elif publisher == "corrects" and position >= 5:
        summary, date = summary + " تصحيح", date + INTERVAL * 5
    elif publisher == "one-id":
        guid = "same"
    elif publisher == "new-ids":
        guid = f"{number}-{fetch}"
    elif publisher == "named-and-numbered":
        guid, headline, summary = position, " ".join(VOCABULARY[3 * number : 3 * number + 3]) + NAME, ""
    elif publisher == "creeps":
        date = START + INTERVAL * fetch
    elif publisher == "creeps-and-moves":
        page, summary = f"{number}?t={fetch}", " ".join(f"{word}{number}" for word in "xyz")
        date = START + INTERVAL * fetch
    elif publisher == "cairo-as-gmt":
        date += timedelta(hours=2)
    elif publisher == "late-and-ahead-on-tuesdays":
        is_tuesday = (START + INTERVAL * (fetch - position)).weekday() == 1
        date += timedelta(hours=2 if is_tuesday else 0, minutes=-(number % 30))
    written = "" if publisher.endswith("undated") else format_datetime(date)
    body = f"<p>{summary}</p><p>{FOOTER}</p>" if summary else ""
    return (
        f"<item><guid>{guid}</guid><link>https://news.example/{page}</link>"
        f"<title>{headline}</title><pubDate>{written}</pubDate>"
        f"<description><![CDATA[{body}]]></description></item>\n"
    )


# With --since, the last two snapshots get the lines that they got without it, in no more time. The
# time limit leaves room for a busy machine.
def check_since(folder, whole, whole_seconds):
    since, *later = sorted(os.listdir(folder))[-3:]
    began = time.monotonic()
    command = [os.environ["PROGRAM"], "--actions", "--since", since, folder]
    run = subprocess.run(command, capture_output=True, encoding="utf-8", timeout=5 + 2 * whole_seconds)
    print(f"{folder} --since: {time.monotonic() - began:.1f} s")
    assert run.returncode == whole.returncode and not run.stderr, run.stderr

    expected = [line for line in whole.stdout.splitlines() if json.loads(line)["item"].split("#")[0] in later]
    assert expected and run.stdout.splitlines() == expected, run.stdout


# The lines of --actions have to agree with the report, and take about as long.
def check_actions(folder, report, report_seconds):
    began = time.monotonic()
    command = [os.environ["PROGRAM"], "--actions", folder]
    run = subprocess.run(command, capture_output=True, encoding="utf-8", timeout=5 + 3 * report_seconds)
    seconds = time.monotonic() - began
    print(f"{folder} --actions: {seconds:.1f} s")
    assert run.returncode == report.returncode and not run.stderr, run.stderr

    lines = [json.loads(line) for line in run.stdout.splitlines()]
    shown = [line["item"] for line in lines if line["action"] == "show"]
    assert f" {len(shown):,} stor" in report.stdout, len(shown)
    assert sorted(shown) == sorted({line["story"] for line in lines})
    for fault in ("recycled", "reissued", "bumped"):
        heading = re.search(rf"^  {fault.title()} .*?: ([\d,]+) .*?(?:([\d,]+) times in all)?\.$", report.stdout, re.M)
        times = int((heading[2] or heading[1]).replace(",", "")) if heading else 0
        assert sum(fault in line["faults"] for line in lines) == times, fault
    check_since(folder, run, seconds)


def check(publisher, *faults):
    os.mkdir(publisher)
    for fetch in range(SNAPSHOTS):
        items = "".join(item(publisher, fetch, position) for position in range(FEED_SIZE))
        name = f"{publisher}/{START + INTERVAL * fetch:%Y%m%dT%H%M%SZ}.xml"
        with open(name, "w", encoding="utf-8") as file:
            file.write(f"<rss><channel>{items}</channel></rss>")

    began = time.monotonic()
    run = subprocess.run([os.environ["PROGRAM"], publisher], capture_output=True, encoding="utf-8")
    seconds = time.monotonic() - began
    print(f"{publisher}: {seconds:.1f} s")
    outcome = ["no faults", "1 fault", "2 faults"][len(faults)]
    expected = [f"{publisher}: {outcome}\n", f" {len(STORIES) - 1:,} stories,", *faults]
    assert run.returncode == (1 if faults else 0), run.stdout + run.stderr
    assert all(text in run.stdout for text in expected), run.stdout
    check_actions(publisher, run, seconds)


check("healthy")
check("one-headline")
check("one-headline-and-page")
check("one-headline-and-page-undated")
check("corrects")
check("one-id", "Recycled identifiers: 1 identifier")
check("new-ids", f"Reissued as new: {len(STORIES) - 3:,} stories")
check("named-and-numbered", f"Recycled identifiers: {FEED_SIZE} identifiers", "Reissued as new")
check("creeps", f"Bumped dates: {len(STORIES) - 3:,} stories")
check("creeps-and-moves", f"Bumped dates: {len(STORIES) - 3:,} stories")
check("cairo-as-gmt", "Wrong time zone: dates are 2 hours ahead")
check("late-and-ahead-on-tuesdays", "Wrong time zone: dates are 2 hours ahead")


# A month of stories with one date mustn't take much longer than with a date for each.
def check_dates(name, date_of, headline=None, time_limit=None):
    os.mkdir(name)
    items = []
    for number in range(30 * 96):
        items.insert(
            0,
            f"<item><guid>{number}</guid><link>https://news.example/{number}</link>"
            f"<title>{headline or prose(10)}</title><description>{prose(50)} {FOOTER}</description>"
            f"<pubDate>{format_datetime(date_of(number))}</pubDate></item>",
        )
        if number % 10 == 0:
            path = f"{name}/{START + INTERVAL * number:%Y%m%dT%H%M%SZ}.xml"
            with open(path, "w", encoding="utf-8") as file:
                file.write(f"<rss><channel>{''.join(items[:FEED_SIZE])}</channel></rss>")

    began = time.monotonic()
    command = [os.environ["PROGRAM"], name]
    run = subprocess.run(command, capture_output=True, encoding="utf-8", timeout=time_limit)
    seconds = time.monotonic() - began
    print(f"{name}: {seconds:.1f} s")
    assert run.returncode == 0 and " 2,871 stories," in run.stdout, run.stdout + run.stderr
    check_actions(name, run, seconds)
    return seconds


limit = 5 + 5 * check_dates("own-dates", lambda number: START + INTERVAL * number)
check_dates("one-date", lambda _: START - timedelta(days=1), None, limit)
check_dates("one-date-and-headline", lambda _: START - timedelta(days=1), "عاجل", limit)


# Each day, every item is replaced by another story, and each of those has to be shown.
def check_replaced(name, days, parts_of, outcome):
    os.mkdir(name)
    for day in range(days):
        date = START + timedelta(days=day)
        items = "".join(
            "<item><guid>{}</guid><link>https://news.example/story/{}</link><title>{}</title>"
            "<description>{}</description>".format(*parts_of(day, position))
            + f"<pubDate>{format_datetime(date)}</pubDate></item>"
            for position in range(FEED_SIZE)
        )
        with open(f"{name}/{date:%Y%m%dT%H%M%SZ}.xml", "w", encoding="utf-8") as file:
            file.write(f"<rss><channel>{items}</channel></rss>")

    began = time.monotonic()
    run = subprocess.run([os.environ["PROGRAM"], name], capture_output=True, encoding="utf-8")
    seconds = time.monotonic() - began
    print(f"{name}: {seconds:.1f} s")
    assert outcome in run.stdout and f" {days * FEED_SIZE:,} stories," in run.stdout, run.stdout + run.stderr
    check_actions(name, run, seconds)


def article(day, position):
    return position, position, f"headline{day}x{position}", prose(random.randint(100, 1000))


def daily_report(day, position):
    headline, summary = STORIES[position]
    return f"{day}-{position}", position, headline, f"{summary} {4000 + day}"


check_replaced("articles", 20, article, f"Recycled identifiers: {FEED_SIZE} identifiers")
check_replaced("daily-reports", 365, daily_report, "no faults")


# A live page is one long story that's updated at every fetch for a month. Only the fetch after
# that may have a fault.
LIVE_PAGE = dict(guid="gold", page=1, headline=prose(10), summary=prose(50), article=prose(500))
LIVE_FETCHES = 30 * 96


def write_live_page(fetch, update, guid, page, headline, summary, article):
    date = START + INTERVAL * fetch
    with open(f"live/{date:%Y%m%dT%H%M%SZ}.xml", "w", encoding="utf-8") as file:
        file.write(
            f"<rss><channel><item><guid>{guid}</guid><link>https://news.example/{page}</link>"
            f"<title>{headline}</title><pubDate>{format_datetime(date)}</pubDate>"
            f"<description>{summary}</description>"
            f"<content:encoded>{article} {update}</content:encoded></item></channel></rss>"
        )


def check_live_page(expected, time_limit, update=LIVE_FETCHES, **changes):
    write_live_page(LIVE_FETCHES, update, **{**LIVE_PAGE, **changes})
    began = time.monotonic()
    command = [os.environ["PROGRAM"], "live"]
    run = subprocess.run(command, capture_output=True, encoding="utf-8", timeout=time_limit)
    seconds = time.monotonic() - began
    print(f"live, {expected}: {seconds:.1f} s")
    assert expected in run.stdout, run.stdout + run.stderr
    check_actions("live", run, seconds)
    return seconds


os.mkdir("live")
for number in range(LIVE_FETCHES):
    write_live_page(number, number, **LIVE_PAGE)

# Showing a fault, of any kind, mustn't take much longer than finding none.
limit = 5 + 5 * check_live_page("no faults", None)
check_live_page("Reissued as new", limit, guid="new")
check_live_page("Recycled identifiers", limit, page=2, headline="عاجل", summary=FOOTER, article="")
check_live_page("Bumped dates", limit, update=LIVE_FETCHES - 1)
