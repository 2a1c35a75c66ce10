#!/usr/bin/env python3
# Runs the built program, $PROGRAM, with real and large files of lessons.
import fcntl
import os
import signal
import subprocess
import time

COMMAND = [os.environ["PROGRAM"], "--seed", "1", "--words"]

signal.alarm(120)


def play(path, typed, **options):
    return subprocess.run(
        COMMAND + [path], input=typed, capture_output=True, check=True, text=True, **options).stdout


def write(path, text):
    with open(path, "w") as file:
        file.write(text)


def read(path):
    with open(path) as file:
        return file.read()


def a_confirmed_lesson_survives_a_kill():
    write("mine.txt", "# my words\n/teach funeral grave")
    game = subprocess.Popen(
        COMMAND + ["mine.txt"], stdin=subprocess.PIPE, stdout=subprocess.PIPE, text=True)
    game.stdin.write("/forget glove\n/forget moon\n/teach glove hand\n")
    game.stdin.flush()
    assert "Learned: glove (hand).\n" in game.stdout
    game.kill()
    game.wait()
    assert read("mine.txt") == "# my words\n/teach funeral grave\n/forget glove\n/teach glove hand\n"
    assert "(no season · gloves (hand), funeral (grave))" in play("mine.txt", "gloves at the funeral")


# Half of them are on words in the partner's own lines.
def five_thousand_lessons_open_within_two_seconds():
    own = ["knee", "morning", "pencil", "kettle", "elbow"]
    write("many.txt", "".join(
        f"/teach {own[n % 5]} moon\n/teach word{n} flower spring\n" for n in range(2500)))
    start = time.monotonic()
    printed = play("many.txt", "word2499s\n\n/words\n")
    assert time.monotonic() - start < 2
    assert "(spring · word2499s (flower))" in printed and printed.count(" (spring)") == 2500


def a_lesson_is_not_said_to_be_saved_in_a_pipe():
    reader, writer = os.pipe()
    os.write(writer, b"/teach tulip flower\n")
    os.close(writer)
    printed = play(f"/dev/fd/{reader}", "/forget rose\ntulips\n", pass_fds=[reader])
    assert "wasn't saved" in printed and "(no season · tulips (flower))" in printed


def a_locked_file_does_not_stop_the_game():
    with open("locked.txt", "w") as file:
        fcntl.flock(file, fcntl.LOCK_EX)
        printed = play("locked.txt", "/teach tulip flower\ntulips\n")
    assert "wasn't saved" in printed and "(no season · tulips (flower))" in printed
    assert read("locked.txt") == ""


a_confirmed_lesson_survives_a_kill()
five_thousand_lessons_open_within_two_seconds()
a_lesson_is_not_said_to_be_saved_in_a_pipe()
a_locked_file_does_not_stop_the_game()
