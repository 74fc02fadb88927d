#!/usr/bin/env python3
# Tries the built program, PROGRAM, against real files, locks and signals.
import fcntl, json, os, pty, re, select, shutil, signal, struct, subprocess, tempfile, termios

PROGRAM = os.environ["PROGRAM"]
os.environ.update(HOME=os.path.abspath("home"), TERM="xterm")
FIND = " lllllll "


class Game:
    def __init__(self, *arguments):
        self.errors = tempfile.TemporaryFile()
        self.pid, self.terminal = pty.fork()
        if self.pid == 0:
            os.dup2(self.errors.fileno(), 2)
            fcntl.ioctl(0, termios.TIOCSWINSZ, struct.pack("4H", 24, 80, 0, 0))
            os.execv(PROGRAM, [PROGRAM, *arguments])

    # Ctrl-L has the whole screen sent again, and not just what has changed.
    def press(self, keys, expected):
        os.write(self.terminal, (keys and keys + "\x0c").encode())
        output = b""
        while expected.encode() not in re.sub(rb"\x1b\[[0-9;]*m", b"", output):
            assert select.select([self.terminal], [], [], 30)[0], (expected, output)
            output += os.read(self.terminal, 65536)
        return self

    def exit_code(self):
        try:
            while True:
                assert select.select([self.terminal], [], [], 30)[0], "it didn't exit"
                if not os.read(self.terminal, 65536):
                    break
        except OSError:  # The terminal has closed.
            pass
        return os.waitstatus_to_exitcode(os.waitpid(self.pid, 0)[1])

    def stop(self, kind):
        os.kill(self.pid, kind)
        assert self.exit_code() == -kind

    # One q has to exit with 0, with nothing on standard error.
    def quit(self):
        os.write(self.terminal, b"q")
        assert self.exit_code() == 0
        errors = os.pread(self.errors.fileno(), 65536, 0)
        assert errors == b"", errors


def run(*arguments):
    return subprocess.run([PROGRAM, *arguments], input="", capture_output=True, text=True, timeout=30)


def is_open(*arguments):
    second = run("--piece", "105", *arguments)
    return second.returncode == 1 and "open in another game" in second.stderr


# A kill frees the piece and keeps the tip, and SIGTERM keeps the mark.
game = Game("--piece", "105").press("", "The piece opens").press("t", "The cursor is in one")
assert is_open()
game.stop(signal.SIGKILL)
Game().press("", "Welcome back: 0 of 24").press("hhhh ", "Now mark").stop(signal.SIGTERM)
Game().press("", "Welcome back").press("lllllll ", "+5 plain").stop(signal.SIGKILL)
assert run("--list").stdout == "Piece 105: 1 of 24 found, 5 points.\n"

# A pipe in a hunt's place is damaged, and holds nothing up.
os.mkfifo("home/.hidden-tune/piece-7.hunt")
listing = run("--list")
assert listing.returncode == 0 and "piece-7.hunt" in listing.stderr, listing

# A hunt's file that's a link is refused in one line, wherever it points, and troubles no other piece.
for folder, target, exists in [("outward", "../moved", True), ("inward", "moved", True), ("broken", "../nothing", False)]:
    saves, link = ("--saves", folder), f"{folder}/piece-105.hunt"
    Game("--piece", "105", *saves).press("", "Piece 105").press(FIND, "+10").quit()
    hunt = open(link).read()
    os.rename(link, f"{folder}/{target}" if exists else "elsewhere")
    os.symlink(target, link)

    refusal = f"hidden-tune: the saved hunt {link} is a link: put the file itself there, or link the whole folder\n"
    start, listing = run("--piece", "105", *saves), run("--list", *saves)
    assert (start.returncode, start.stdout, start.stderr) == (1, "", refusal), start
    assert (listing.returncode, listing.stdout, listing.stderr) == (0, "No saved hunts.\n", refusal), listing
    Game("--piece", "23", *saves).press("", "Piece 23").press(FIND, "+10").quit()
    assert os.readlink(link) == target
    assert open(link).read() == hunt if exists else not os.path.exists(link)

# A linked folder works.
Game("--piece", "105", "--saves", "real").press("", "Piece 105").press(FIND, "+10").quit()
os.symlink("real", "linked")
Game("--saves", "linked").press("", "Welcome back: 1 of 24 found, 10 points.").quit()

# A save makes the folder and takes the piece, if the folder was unusable or has been removed.
open("saves", "w").close()
game = Game("--piece", "105", "--saves", "saves/new").press("", "Can't reach your saved hunts")
game.press(FIND, "Not saved")
os.remove("saves")
game.press("t", "The cursor is in one")
assert is_open("--saves", "saves/new")
shutil.rmtree("saves")
game.press("hhhh" + FIND, "+7 quickened")
assert is_open("--saves", "saves/new")
game.stop(signal.SIGKILL)
assert run("--list", "--saves", "saves/new").stdout == "Piece 105: 2 of 24 found, 17 points.\n"

# The largest hunt has every find, and has lost all their points. Each tip is made a find in the file.
LARGEST = ("--piece", "105", "--saves", "largest")
for _ in range(24):
    Game(*LARGEST).press("", "Piece 105").press("t", "The cursor is in one").stop(signal.SIGKILL)
    with open("largest/piece-105.hunt") as file:
        saved = json.load(file)
    saved["hunt"]["finds"].append(saved["hunt"]["tipped"].pop())
    with open("largest/piece-105.hunt", "w") as file:
        json.dump(saved, file)

game = Game(*LARGEST).press("", "Welcome back: All 24 found")
game.press("+++++++g" + " l " * 300, "All 24 found, 0 points").stop(signal.SIGKILL)
assert run("--list", "--saves", "largest").stdout == "Piece 105: All 24 found, 0 points.\n"
Game(*LARGEST).press("", "Welcome back").press("\x7f ", "Now mark").quit()
Game(*LARGEST).press("", "All 24 found, 0 points. A mark is set (Esc cancels).").quit()
