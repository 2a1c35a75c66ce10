#!/usr/bin/env python3
# Sends real signals to the built program, $PROGRAM, at moments that a simulation can't show.
import os
import signal
import subprocess
import time

COMMAND = [os.environ["PROGRAM"], "--seed", "1", "--rounds", "100000"]
HEADING = b"~ The finished chain ~"
# Its chain is a little more than a pipe holds, so the end waits in the program's own buffer.
LONG_STANZA = b"rain on the roof\n" * 4500

signal.alarm(120)


def ended(typed):
    return subprocess.run(COMMAND, input=typed + b"/end\n", capture_output=True, check=True).stdout


def start(stdin=subprocess.PIPE):
    # A script may be started with Ctrl-C ignored, and the program would inherit that.
    return subprocess.Popen(
        COMMAND, stdin=stdin, stdout=subprocess.PIPE,
        preexec_fn=lambda: signal.signal(signal.SIGINT, signal.SIG_DFL))


def enter(game, typed):
    game.stdin.write(typed)
    game.stdin.flush()


def read_through(game, text):
    printed = b""
    while text not in printed:
        line = game.stdout.readline()
        assert line, f"the program never printed {text}"
        printed += line
    return printed


def rest_of(game):
    printed = game.stdout.read()
    assert game.wait() == -signal.SIGINT, f"it ended with {game.returncode}"
    return printed


def lines_that_arrive_with_the_signal_are_played():
    typed = b"an old pond\n\nhalf a thought\n"
    game = start()
    printed = read_through(game, b"Stanza 1 is yours.")
    game.send_signal(signal.SIGSTOP)
    enter(game, typed + b"never entered")
    game.send_signal(signal.SIGINT)
    game.send_signal(signal.SIGCONT)
    assert printed + rest_of(game) == ended(typed)


def start_printing_a_long_chain():
    game = start()
    enter(game, LONG_STANZA + b"/end\n")
    printed = read_through(game, HEADING)
    time.sleep(1)
    return game, printed


def a_chain_that_is_being_printed_waits_for_a_slow_reader():
    game, printed = start_printing_a_long_chain()
    game.send_signal(signal.SIGINT)
    time.sleep(6)  # This is longer than the usual grace period.
    assert printed + rest_of(game) == ended(LONG_STANZA)


def a_second_signal_stops_it():
    game, _ = start_printing_a_long_chain()
    game.send_signal(signal.SIGINT)
    time.sleep(1)
    game.send_signal(signal.SIGINT)
    assert game.wait(timeout=30) == -signal.SIGINT


def endless_input_does_not_keep_it_going():
    source = subprocess.Popen(["yes", ""], stdout=subprocess.PIPE)
    game = start(source.stdout)
    source.stdout.close()
    read_through(game, b"Stanza 1 is yours.")
    game.send_signal(signal.SIGINT)
    assert rest_of(game) == b"No verse today. The page will keep.\n"
    source.wait()


lines_that_arrive_with_the_signal_are_played()
a_chain_that_is_being_printed_waits_for_a_slow_reader()
a_second_signal_stops_it()
endless_input_does_not_keep_it_going()
