#!/usr/bin/env python3
"""Tries the built server on real sockets, with the largest paper and many clients at once."""
import os
import socket
import subprocess
from concurrent.futures import ThreadPoolExecutor

PORT = int(os.environ["PORT"])
MAX_PAPER_SIZE = 8 << 20


def exchange(lines):
    """Sends every line before it reads any reply, as the simplest client would."""
    with socket.create_connection(("127.0.0.1", PORT), timeout=50) as connection:
        connection.sendall("".join(line + "\n" for line in lines).encode())
        connection.shutdown(socket.SHUT_WR)
        return connection.makefile(encoding="utf-8").read().splitlines()


def surname(i):
    return "N" + "".join("abcdefghij"[int(digit)] for digit in f"{i:04}")


def entry(i):
    return f"{surname(i)}, A., Lee, K., & Wu, L. (2019). Title {i}."


def check_largest_paper():
    order = list(reversed(range(10_000)))
    lines = [f"REF {entry(i)}" for i in range(10_000)]
    expected = []
    for _ in range(31):
        for at in range(0, 10_000, 4):
            a, b, c, d = (f"{surname(i)} et al." for i in order[at : at + 4])
            lines.append(f"TEXT {a} (2019, p. 7) agree ({b}, 2019; {c}, 2019; {d}, 2019).")
            expected.append(f"TEXT {a} [{at + 1}, p. 7] agree [{at + 2}–{at + 4}].")

    room = MAX_PAPER_SIZE - sum(len(line) + 1 for line in lines + ["END"])
    padding = ["TEXT"] * (room // 5 - 2) + ["TEXT " + "x" * (4 + room % 5)]
    expected += padding + [f"REF {at + 1} {entry(i)}" for at, i in enumerate(order)] + ["DONE"]
    assert exchange(lines + padding + ["END"]) == expected

    refusal = exchange(lines + padding + ["END\r"])[-1]
    assert refusal == f"ERROR the paper is over {MAX_PAPER_SIZE} bytes", refusal


def check_longest_authors_for_dashes():
    """Written out, they fill a paper exactly. The aside doesn't count toward the quota on names."""
    authors = "Lee (" + "a " * 32_000 + "b)"
    printed = [f"{authors}. {1000 + at}." for at in range(130)]
    room = MAX_PAPER_SIZE - sum(len(f"REF {text}\n") for text in printed) - len("TEXT \nEND\n")
    padding = ["TEXT " + "x" * (room - 5000)] + ["TEXT"] * 1000
    lines = [f"REF {printed[0]}"] + [f"REF ---. {1001 + at}." for at in range(129)] + padding
    uncited = [f"QUERY uncited entry {at + 1}: {text}" for at, text in enumerate(printed)]
    assert exchange(lines + ["END"]) == padding + uncited + ["DONE"]
    assert exchange(lines + ["END\r"])[-1] == f"ERROR the paper is over {MAX_PAPER_SIZE} bytes"


def check_long_list_of_numbers():
    """Reading the list again from each of its numbers would run into the server's CPU limit."""
    lines = ["TEXT (in"] + ["TEXT " + "1990-1995, " * 5500] * 4 + ["TEXT"]
    assert exchange(lines * 10 + ["END"]) == lines * 10 + ["DONE"]


def check_long_chain_of_colons():
    """Each citation nearly fills the 64 KiB that a bracket reaches, and together they fill a paper."""
    chain = "1:" * 32_700 + "45"
    listed = "Marx, K. (1867) 1976. Capital."
    replies = exchange([f"REF {listed}"] + [f"TEXT (Marx [1867] 1976, {chain})"] * 128 + ["END"])
    assert replies == [f"TEXT [1, at {chain}]"] * 128 + [f"REF 1 {listed}", "DONE"]


def check_long_subsections():
    """Reading the first page again from each later one would take minutes."""
    pages = "4" + "(b)" * 10_000 + ", 5 n. 3" * 4_400
    replies = exchange(["REF Lee (2020). Moths."] + [f"TEXT (Lee 2020, {pages})"] * 128 + ["END"])
    assert replies[:-2] == [f"TEXT [1, pp. {pages}]"] * 128 and replies[-1] == "DONE"


def check_long_series():
    """Each series nearly fills a passage with a date on each line, and together they fill a paper."""
    listed = [f"Lee, K., Wu, L., & Ho, P. (2019{letter}). On {letter}." for letter in "ab"]
    series = ["TEXT Lee et al. 2019a,"] + ["TEXT b,"] * 87_000 + ["TEXT b."]
    replies = exchange([f"REF {text}" for text in listed] + series * 12 + ["END"])
    assert replies[:-3] == ["TEXT Lee et al. [1–2]."] * 12 and replies[-1] == "DONE"


def check_longest_own_numbers():
    """Together they nearly fill the quota on what's quoted."""
    pair = "[" + "1," * 32_700 + "2]"
    lines = [f"TEXT {pair}"] * 64
    queries = [f"QUERY numbered line {at + 1}: {pair}" for at in range(64)]
    assert exchange(lines + ["END"]) == lines + queries + ["DONE"]
    assert exchange(lines + lines[:1])[-1] == "ERROR too many citations need a query"


def check_most_answers():
    """Every entry, answer and query that's allowed, with quotations that nearly fill their quota."""
    count = 10_000
    lines = [f"REF {entry(i)}" for i in range(count)]
    for name_of in (lambda _: "W" + "o" * 340, lambda at: surname(at) + "o" * 336):
        answers = [f"line {at + 1} entry {count - at}: {name_of(at)}, 2020" for at in range(count)]
        text = [f"TEXT ({name_of(at)}, 2020, p. 7)" for at in range(count)]
        expected = [f"TEXT [{at + 1}, p. 7]" for at in range(count)]
        expected += [f"REF {at + 1} {entry(count - 1 - at)}" for at in range(count)]
        expected += [f"ANSWERED {answer}, p. 7" for answer in answers] + ["DONE"]
        sent = [f"ANSWER {answer}" for answer in answers]
        assert exchange(lines + sent + text + ["END"]) == expected


def check_longest_answers():
    """Each fills a line, and together they fill a paper."""
    quotations = [f"{at:03}" + "é" * 32_759 for at in range(128)]
    unused = [f"QUERY unused answer {at + 1}: {text}" for at, text in enumerate(quotations)]
    assert exchange([f"ANSWER keep: {text}" for text in quotations] + ["END"]) == unused + ["DONE"]


def check_many_repeats():
    listed = ["Adams, B. (2018). Ants.", "Lee, K. (2020). Moths.", "Wu, J. (2021). Bees."]
    opening = [f"REF {text}" for text in listed] + ["TEXT So (Adams, 2018, pp. 10–20)."]
    replies = exchange(opening + ["TEXT So (ibid.)."] * 90_000 + ["END"])
    assert replies[:-4] == ["TEXT So [1, pp. 10–20]."] * 90_001 and replies[-1] == "DONE"

    refusal = exchange(opening + ["TEXT So (ibid.)."] * 100_000 + ["END"])[-1]
    assert refusal == "ERROR too many pages are repeated", refusal


def check_most_ibids():
    """Each group nearly fills a line, and together they fill a paper."""
    group = "TEXT (" + "ibid;" * 13_100 + "ibid)"
    lines = ["REF Lee (2020). Moths.", "TEXT (Lee 2020)"] + [group] * 128
    assert exchange(lines + ["END"]) == ["TEXT [1]"] * 129 + ["REF 1 Lee (2020). Moths.", "DONE"]


def check_most_ibids_before_a_remark():
    """Reading the remark again from each "ibid." would take minutes."""
    lines = ["REF Lee (2020). Moths.", "TEXT (Lee 2020, 4)"]
    replies = exchange(lines + ["TEXT (" + "cf ibid " * 8_180 + "too)"] * 128 + ["END"])
    assert replies[1:-2] == ["TEXT (" + "cf [1] " * 8_180 + "too)"] * 128 and replies[-1] == "DONE"


def check_deepest_groups():
    """So would gathering each group's works again for every group around it."""
    nest = "TEXT " + "(" * 9_300 + "Lee 2020" + ";ibid)" * 9_300
    replies = exchange(["REF Lee (2020). Moths."] + [nest] * 128 + ["END"])
    printed = "TEXT " + "(" * 9_299 + "[1]" + ";[1])" * 9_299
    assert replies[:-2] == [printed] * 128 and replies[-1] == "DONE"


def check_most_answered_ibids():
    """If each kept a copy of the answer's long quotation, they'd run into the memory limit."""
    quotation = "W" + "o" * 65_000 + ", 2020"
    lines = ["REF Ants", f"ANSWER entry 1: {quotation}", f"TEXT ({quotation})"]
    expected = ["TEXT [1]"] * 10_000 + ["REF 1 Ants", f"ANSWERED line 1 entry 1: {quotation}"]
    expected += [f"ANSWERED line {at + 2} entry 1: ibid." for at in range(9_999)] + ["DONE"]
    assert exchange(lines + ["TEXT (ibid.)"] * 9_999 + ["END"]) == expected


def check_small_paper(i):
    replies = exchange([f"REF {entry(i)}", f"TEXT ({surname(i)} et al. 2019)", "END"])
    assert replies == ["TEXT [1]", f"REF 1 {entry(i)}", "DONE"], replies


# The memory limit decides how many clients are let in, so it mustn't depend on the machine.
server = subprocess.Popen(
    [os.environ["PROGRAM"], "--listen", f"127.0.0.1:{PORT}"],
    stdout=subprocess.PIPE,
    env={**os.environ, "STET_MEMORY": "24G"},
)
try:
    assert server.stdout.readline().startswith(b"listening")
    with ThreadPoolExecutor(50) as pool:
        largest = pool.submit(check_largest_paper)
        list(pool.map(check_small_paper, range(500)))
        largest.result()

    check_longest_authors_for_dashes()
    check_long_list_of_numbers()
    check_long_chain_of_colons()
    check_long_subsections()
    check_long_series()
    check_longest_own_numbers()
    check_most_answers()
    check_longest_answers()
    check_many_repeats()
    check_most_ibids()
    check_most_ibids_before_a_remark()
    check_deepest_groups()
    check_most_answered_ibids()
    assert exchange(["TEXT cut off"]) == ["TEXT cut off", "ERROR the input ended before END"]
    server.terminate()
    assert server.wait(10) == 0
finally:
    server.kill()
