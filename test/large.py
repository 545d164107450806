#!/usr/bin/env python3
"""Runs the built program, $PROGRAM, on long archives of made-up Arabic feeds, one for each way to
misbehave. Common words are shared between stories about as often as in real news. To try more
snapshots for each publisher, pass their number."""
import itertools
import json
import os
import random
import re
import subprocess
import sys
import time
from collections import namedtuple
from datetime import datetime, timedelta, timezone
from email.utils import format_datetime

SNAPSHOTS = int(sys.argv[1]) if len(sys.argv) > 1 else 500
FEED_SIZE = 50
START = datetime(2027, 1, 4, 0, 1, tzinfo=timezone.utc)
INTERVAL = timedelta(minutes=15)
FETCHES_IN_MONTH = 30 * 96
NAME = " - بوابة النيل اليومية"
FOOTER = "تابعوا آخر الأخبار والتقارير عبر موقعنا وتطبيق الهاتف"

random.seed(1)
VOCABULARY = ["".join(random.choices("ابتثجحخدذرزسشصضطعغفقكلمنهوي", k=5)) for _ in range(30000)]
WEIGHTS = list(itertools.accumulate(1 / rank for rank in range(10, len(VOCABULARY) + 10)))


def prose(words):
    return " ".join(random.choices(VOCABULARY, cum_weights=WEIGHTS, k=words))


STORIES = [(prose(10), prose(50)) for _ in range(SNAPSHOTS + FEED_SIZE)]


# Writing an archive

Item = namedtuple("Item", "guid page headline summary date article", defaults=[""])


def as_xml(item):
    date = format_datetime(item.date) if item.date else ""
    article = f"<content:encoded>{item.article}</content:encoded>" if item.article else ""
    return (
        f"<item><guid>{item.guid}</guid><link>https://news.example/{item.page}</link>"
        f"<title>{item.headline}</title><pubDate>{date}</pubDate>"
        f"<description>{item.summary}</description>{article}</item>\n"
    )


def fetch_time(fetch):
    return START + INTERVAL * fetch


def write_snapshot(folder, fetched, items):
    os.makedirs(folder, exist_ok=True)
    with open(f"{folder}/{fetched:%Y%m%dT%H%M%SZ}.xml", "w", encoding="utf-8") as file:
        file.write(f"<rss><channel>{''.join(map(as_xml, items))}</channel></rss>")


# Running the program. The time limits leave room for a busy machine.

Run = namedtuple("Run", "exit_code stdout seconds")


def run(*args, time_limit=None):
    began = time.monotonic()
    command = [os.environ["PROGRAM"], *args]
    process = subprocess.run(command, capture_output=True, encoding="utf-8", timeout=time_limit)
    seconds = time.monotonic() - began
    print(f"{' '.join(args)}: {seconds:.1f} s")
    assert not process.stderr, process.stderr
    return Run(process.returncode, process.stdout, seconds)


def check(folder, stories, faults=(), time_limit=None):
    """Checks the report, which has to contain each of `faults`, and then the lines of --actions.
    Returns how long the report took."""
    report = run(folder, time_limit=time_limit)
    outcome = ["no faults", "1 fault", "2 faults"][len(faults)]
    expected = [f"{folder}: {outcome}\n", f" {stories:,} {'story' if stories == 1 else 'stories'},", *faults]
    assert report.exit_code == (1 if faults else 0), report.stdout
    assert all(text in report.stdout for text in expected), report.stdout
    check_actions(folder, report)
    return report.seconds


def check_actions(folder, report):
    """The lines have to agree with the report, and take about as long."""
    actions = run("--actions", folder, time_limit=5 + 3 * report.seconds)
    assert actions.exit_code == report.exit_code

    lines = [json.loads(line) for line in actions.stdout.splitlines()]
    shown = [line["item"] for line in lines if line["action"] == "show"]
    assert f" {len(shown):,} stor" in report.stdout, len(shown)
    assert sorted(shown) == sorted({line["story"] for line in lines})
    for fault in ("recycled", "reissued", "bumped"):
        heading = re.search(rf"^  {fault.title()} .*?: ([\d,]+) .*?(?:([\d,]+) times in all)?\.$", report.stdout, re.M)
        times = int((heading[2] or heading[1]).replace(",", "")) if heading else 0
        assert sum(fault in line["faults"] for line in lines) == times, fault
    check_since(folder, actions)


def check_since(folder, whole):
    """The last two snapshots get the lines that they got without --since, in no more time."""
    since, *later = sorted(os.listdir(folder))[-3:]
    recent = run("--actions", "--since", since, folder, time_limit=5 + 2 * whole.seconds)
    assert recent.exit_code == whole.exit_code

    expected = [line for line in whole.stdout.splitlines() if json.loads(line)["item"].split("#")[0] in later]
    assert expected and recent.stdout.splitlines() == expected, recent.stdout


# Feeds that gain one story at each fetch. Each publisher takes the item that a healthy feed would
# have at some fetch and position, whose guid is the story's number, and returns its own.


def healthy(item, fetch, position):
    return item


def one_headline(item, fetch, position):
    return item._replace(headline="عاجل")


def one_headline_and_page(item, fetch, position):
    return item._replace(headline="عاجل", summary="", page="cairo")


def one_headline_and_page_undated(item, fetch, position):
    return one_headline_and_page(item, fetch, position)._replace(date=None)


def corrects(item, fetch, position):
    if position < 5:
        return item
    return item._replace(summary=item.summary + " تصحيح", date=item.date + INTERVAL * 5)


def one_id(item, fetch, position):
    return item._replace(guid="same")


def new_ids(item, fetch, position):
    return item._replace(guid=f"{item.guid}-{fetch}")


def named_and_numbered(item, fetch, position):
    headline = " ".join(VOCABULARY[3 * item.guid : 3 * item.guid + 3])
    return item._replace(guid=position, headline=headline + NAME, summary="")


def creeps(item, fetch, position):
    return item._replace(date=fetch_time(fetch))


def creeps_and_moves(item, fetch, position):
    summary = " ".join(f"{word}{item.guid}" for word in "xyz")
    return item._replace(page=f"{item.page}?t={fetch}", summary=summary, date=fetch_time(fetch))


def cairo_as_gmt(item, fetch, position):
    return item._replace(date=item.date + timedelta(hours=2))


def late_and_ahead_on_tuesdays(item, fetch, position):
    is_tuesday = fetch_time(fetch - position).weekday() == 1
    error = timedelta(hours=2 if is_tuesday else 0, minutes=-(item.guid % 30))
    return item._replace(date=item.date + error)


def rolling_item(publisher, fetch, position):
    number = fetch + FEED_SIZE - 1 - position
    date = fetch_time(fetch - position) - timedelta(minutes=7)
    item = publisher(Item(number, number, *STORIES[number], date), fetch, position)
    body = f"<p>{item.summary}</p><p>{FOOTER}</p>" if item.summary else ""
    return item._replace(summary=f"<![CDATA[{body}]]>")


def check_rolling(publisher, *faults):
    for fetch in range(SNAPSHOTS):
        items = [rolling_item(publisher, fetch, position) for position in range(FEED_SIZE)]
        write_snapshot(publisher.__name__, fetch_time(fetch), items)
    check(publisher.__name__, len(STORIES) - 1, faults)


check_rolling(healthy)
check_rolling(one_headline)
check_rolling(one_headline_and_page)
check_rolling(one_headline_and_page_undated)
check_rolling(corrects)
check_rolling(one_id, "Recycled identifiers: 1 identifier")
check_rolling(new_ids, f"Reissued as new: {len(STORIES) - 3:,} stories")
check_rolling(named_and_numbered, f"Recycled identifiers: {FEED_SIZE} identifiers", "Reissued as new")
check_rolling(creeps, f"Bumped dates: {len(STORIES) - 3:,} stories")
check_rolling(creeps_and_moves, f"Bumped dates: {len(STORIES) - 3:,} stories")
check_rolling(cairo_as_gmt, "Wrong time zone: dates are 2 hours ahead")
check_rolling(late_and_ahead_on_tuesdays, "Wrong time zone: dates are 2 hours ahead")


# A month of stories with one date mustn't take much longer than with a date for each.


def check_dates(folder, date=None, headline=None, time_limit=None):
    items = []
    for number in range(FETCHES_IN_MONTH):
        now = fetch_time(number)
        items.insert(0, Item(number, number, headline or prose(10), f"{prose(50)} {FOOTER}", date or now))
        if number % 10 == 0:
            write_snapshot(folder, now, items[:FEED_SIZE])
    return check(folder, 2871, time_limit=time_limit)


limit = 5 + 5 * check_dates("own_dates")
check_dates("one_date", START - timedelta(days=1), None, limit)
check_dates("one_date_and_headline", START - timedelta(days=1), "عاجل", limit)


# Each day, every item is replaced by another story, and each of those has to be shown.


def articles(day, position, date):
    summary = prose(random.randint(100, 1000))
    return Item(position, f"story/{position}", f"headline{day}x{position}", summary, date)


def daily_reports(day, position, date):
    headline, summary = STORIES[position]
    return Item(f"{day}-{position}", f"story/{position}", headline, f"{summary} {4000 + day}", date)


def check_replaced(publisher, days, *faults):
    for day in range(days):
        date = START + timedelta(days=day)
        items = [publisher(day, position, date) for position in range(FEED_SIZE)]
        write_snapshot(publisher.__name__, date, items)
    check(publisher.__name__, days * FEED_SIZE, faults)


check_replaced(articles, 20, f"Recycled identifiers: {FEED_SIZE} identifiers")
check_replaced(daily_reports, 365)


# A live page is one long story that's updated at every fetch for a month. Only the fetch after
# that may have a fault, and showing it mustn't take much longer than finding none.

LIVE_PAGE = Item("gold", 1, prose(10), prose(50), START, prose(500))


def live_page(update):
    return LIVE_PAGE._replace(article=f"{LIVE_PAGE.article} {update}")


def write_live_page(fetch, item):
    write_snapshot("live", fetch_time(fetch), [item._replace(date=fetch_time(fetch))])


def check_live_page(last_item, stories, *faults, time_limit=None):
    write_live_page(FETCHES_IN_MONTH, last_item)
    return check("live", stories, faults, time_limit)


for number in range(FETCHES_IN_MONTH):
    write_live_page(number, live_page(number))

updated = live_page(FETCHES_IN_MONTH)
another_story = updated._replace(page=2, headline="عاجل", summary=FOOTER, article=f" {FETCHES_IN_MONTH}")
limit = 5 + 5 * check_live_page(updated, 1)
check_live_page(updated._replace(guid="new"), 1, "Reissued as new", time_limit=limit)
check_live_page(another_story, 2, "Recycled identifiers", time_limit=limit)
check_live_page(live_page(FETCHES_IN_MONTH - 1), 1, "Bumped dates", time_limit=limit)
