"""Publishes the forecasts that the scripts need."""
from harness import expect, longest_name, sign_in

START = "2027-01-08T06:00:00Z"
STEP = 10

# Short forecasts have one reading, at many stations. Their names make the longest replies.
SHORT_FORECASTS = [longest_name(f"short-{number}") for number in range(16)]
STATIONS = [longest_name(f"station-{number}") for number in range(40)]

# Long forecasts have the most runs and readings, so they take the most time to count.
LONG_FORECASTS = [f"f{number}" for number in range(16)]
CALM = [0] * 5000


def announce(unit, name, runs, points, stations):
    expect(unit.ask(f"FORECAST {name} {runs} {START} {STEP} {points} {' '.join(stations)}"), "OK saved")


def publish_runs(names, runs, stations, levels, connections=4):
    """Sends the same levels for every run and station. Each connection has one line on its way at a time."""
    series = " ".join(map(str, levels))
    lines = (f"LEVELS {name} {run} {station} {series}"
             for name in names for run in range(1, runs + 1) for station in stations)
    units = [sign_in() for _ in range(connections)]
    while batch := list(zip(units, lines)):
        for unit, line in batch:
            unit.send(line)
        for unit, _ in batch:
            expect(unit.read(), "OK saved")


def publish_forecast(name, runs, station_count, levels, connections=16):
    stations = [f"s{number}" for number in range(station_count)]
    announce(sign_in(), name, runs, len(levels), stations)
    publish_runs([name], runs, stations, levels, connections)


def announce_short_forecasts():
    unit = sign_in()
    for name in SHORT_FORECASTS:
        announce(unit, name, 500, 1, STATIONS)


def announce_long_forecasts(names=LONG_FORECASTS):
    unit = sign_in()
    for name in names:
        announce(unit, name, 500, 5000, ["hoek", "other"])


def fill_long_forecasts(names=LONG_FORECASTS, levels=CALM):
    """Publishes every run at hoek, and none at the other station."""
    publish_runs(names, 500, ["hoek"], levels)


def publish_long_forecasts(names=LONG_FORECASTS):
    announce_long_forecasts(names)
    fill_long_forecasts(names)
