#!/usr/bin/env python3
"""Plays the largest game on the built server, and checks it against a plain model.

Eight players make an offer on each of the 48 turns, and answer about half of them at once. In a
second game they each use all three swaps with the barrow too, and send each one five times at once.
The server starts with no data, and prints the codes and the turns that it would mail. The host
then sends 60 requests for new games at once.
"""
import http.cookiejar
import json
import os
import random
import re
import socket
import subprocess
import tempfile
import time
import urllib.error
import urllib.request
import uuid
from concurrent.futures import ThreadPoolExecutor
from pathlib import Path

SEATS = 8
BARROW = 100
THINGS = [f"Thing {number}".ljust(40, "!") for number in range(40)]
MAILED_CODE = re.compile(r"mail: +(\w+-\w+-\w+)\n")


def eventually(attempt):
    for _ in range(300):
        if found := attempt():
            return found
        time.sleep(0.1)
    raise TimeoutError("the server didn't get there in 30 seconds")


class Player:
    def __init__(self, port, log, name):
        self.port = port
        cookies = urllib.request.HTTPCookieProcessor(http.cookiejar.CookieJar())
        self.browser = urllib.request.build_opener(urllib.request.ProxyHandler({}), cookies)
        account = dict(name=name, email=f"{name}@example.com", password="a-long-password")
        already_logged = len(log.read_text())
        self.call("account/join", **account)
        mailed = eventually(lambda: MAILED_CODE.search(log.read_text()[already_logged:]))
        self.call("account/join", code=mailed[1], **account)

    def call(self, export, **arguments):
        request = urllib.request.Request(
            f"http://127.0.0.1:{self.port}/_calls/{export}",
            json.dumps(arguments).encode(),
            {"Content-Type": "application/json", "Idempotency-Key": str(uuid.uuid4())},
        )
        with self.browser.open(request, timeout=30) as reply:
            return json.loads(reply.read() or "null")

    def board(self, game):
        return self.call("games/show", id=game)["dealt"]


def deal(players):
    host = players[0]
    objects = "\n".join(THINGS)
    game = host.call("hosting/create", chosen=dict(title="Full table", objects=objects, pace="relaxed"))
    code = host.call("games/show", id=game)["gathering"]["code"]
    for friend in players[1:]:
        friend.call("seating/sit_down", code=code)
    host.call("dealing/deal", seen=host.call("games/show", id=game)["gathering"])
    return game, sorted(players, key=lambda player: player.board(game)["my_seat"])


def in_a_word(gain):
    return "better" if gain > 0 else "worse" if gain < 0 else "equal"


def play(game, seated, log, barrow_rounds):
    dice = random.Random(1)
    values = []
    assert set(seated[0].board(game)["objects"]) != set(THINGS[: 2 * SEATS]), "the deal didn't pick at random"
    holders = [thing // 2 for thing in range(2 * SEATS)]
    open_offers = {}

    def begin_round(number):
        if number in (3, 4, 5):
            holders.extend([BARROW, BARROW])
        shown = [seated[seat - 1].board(game)["players"][seat]["values"] for seat in range(SEATS)]
        assert all(len(row) == len(holders) for row in shown)
        assert all(new[: len(old)] == old for new, old in zip(shown, values))
        assert all(len(set(column)) == SEATS for column in zip(*shown))
        values[:] = shown

    def close_offers(*moved):
        for other, things in list(open_offers.items()):
            if set(moved) & set(things):
                del open_offers[other]

    def check_board(board):
        assert board["holders"] == holders
        assert board["sitting_out"]["count"] == 18
        if len(holders) < 22:
            assert "names" not in board["sitting_out"]
        else:
            assert sorted(board["objects"] + board["sitting_out"]["names"]) == sorted(THINGS)
        assert [offer["turn"] for offer in board["offers"] if offer["status"] == "open"] == list(open_offers)

    def swap_with_barrow(turn):
        seat = turn % SEATS
        given, taken = (
            dice.choice([thing for thing, holder in enumerate(holders) if holder == place])
            for place in (seat, BARROW)
        )

        def is_made(_):
            try:
                seated[seat].call("trading/swap_with_barrow", id=game, turn=turn, given=given, taken=taken)
                return True
            except urllib.error.HTTPError as refusal:
                assert "That turn is already over." in json.dumps(json.load(refusal))
                return False

        with ThreadPoolExecutor(5) as pool:
            assert sum(pool.map(is_made, range(5))) == 1
        holders[given], holders[taken] = BARROW, seat
        close_offers(given)
        made = seated[seat].board(game)["barrow_swaps"][-1]
        assert made["verdict"] == in_a_word(values[seat][taken] - values[seat][given])

    def propose(turn):
        seat = turn % SEATS
        given, wanted = dice.choice([
            (mine, theirs)
            for mine, holder in enumerate(holders) if holder == seat
            for theirs, rival in enumerate(holders) if rival not in (seat, BARROW)
            if {mine, theirs} not in map(set, open_offers.values())
        ])
        assert "values" not in seated[seat].board(game)["players"][seat]
        seated[seat].call(
            "trading/propose", id=game, turn=turn, given=given, responder=holders[wanted], wanted=wanted
        )
        open_offers[turn] = (given, wanted)

    def accept(turn):
        given, wanted = open_offers[turn]
        proposer, responder = holders[given], holders[wanted]
        seated[responder].call("trading/accept", id=game, turn=turn)
        holders[given], holders[wanted] = responder, proposer
        close_offers(given, wanted)

        board = seated[proposer].board(game)
        outcome = next(offer for offer in board["offers"] if offer["turn"] == turn)["status"]["accepted"]
        assert outcome["for_proposer"] == in_a_word(values[proposer][wanted] - values[proposer][given])
        assert outcome["for_responder"] == in_a_word(values[responder][given] - values[responder][wanted])
        check_board(board)

    begin_round(1)
    for turn in range(6 * SEATS):
        number = turn // SEATS + 1
        if number in barrow_rounds:
            swap_with_barrow(turn)
        else:
            propose(turn)
        if (turn + 1) % SEATS == 0 and number < 6:
            begin_round(number + 1)
        check_board(seated[0].board(game))
        if turn == 6 * SEATS - 1:
            awaited = {holders[wanted] for _, wanted in open_offers.values()}
        if open_offers and dice.random() < 0.5:
            accept(dice.choice(list(open_offers)))
    while open_offers:
        accept(dice.choice(list(open_offers)))

    board = seated[0].board(game)
    assert board["phase"] == "over" and len(board["objects"]) == 22
    assert [player["values"] for player in board["players"]] == values

    assert eventually(lambda: log.read_text().count(f"/games/{game}") == 6 * SEATS + len(awaited))


def flood(host):
    def is_started(_):
        try:
            return bool(host.call("hosting/create", chosen=dict(title="More", objects="\n".join(THINGS))))
        except urllib.error.HTTPError as refusal:
            assert "You've started 30 games" in json.dumps(json.load(refusal))
            return False

    with ThreadPoolExecutor(10) as pool:
        assert sum(pool.map(is_started, range(60))) == 28


def is_listening(port):
    with socket.socket() as probe:
        return probe.connect_ex(("127.0.0.1", port)) == 0


def main():
    port = int(os.environ["PORT"])
    with tempfile.TemporaryDirectory() as folder:
        log = Path(folder, "log")
        settings = dict(os.environ, SMTP="log", DATA=f"{folder}/data")
        with log.open("w") as output:
            server = subprocess.Popen([os.environ["PROGRAM"]], env=settings, stdout=output, stderr=output)
        try:
            eventually(lambda: is_listening(port))
            players = [Player(port, log, f"player{number}") for number in range(SEATS)]
            play(*deal(players), log, barrow_rounds=())
            play(*deal(players), log, barrow_rounds=(3, 4, 5))
            flood(players[0])
        except BaseException:
            print(log.read_text()[-2000:])
            raise
        finally:
            server.terminate()
            server.wait()


main()
