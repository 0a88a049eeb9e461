#!/usr/bin/env python3
"""Fills the built server's train over real sockets, and rides it to dawn.

The first night is public. For the second, every player has a friends' wagon of their own.
It's in Python because a full train takes clients on several loopback addresses.
"""
import asyncio
import os
import resource
import subprocess
import time

GOATS = 1600
GOATS_PER_ADDRESS = 200
NIGHT_SECONDS = 20
PORT = int(os.environ["PORT"])


def name_of(number):
    """Returns a name of the most bytes: twelve Brahmi letters, each with four vowel signs."""
    letters = (chr(0x11013 + number // 26**place % 26) for place in range(12))
    return "".join(letter + "\U00011038" * 4 for letter in letters)


async def read_until(reader, ending):
    return " ".join((await reader.readuntil(ending.encode())).decode().split())


async def connect(number):
    address = f"127.0.0.{1 + number // GOATS_PER_ADDRESS}"
    reader, writer = await asyncio.open_connection(
        "127.0.0.1", PORT, local_addr=(address, 0), limit=1 << 20)  # This holds a whole night.
    await read_until(reader, "call you?\n")
    return reader, writer


async def board(number, reader, writer, ride_with=""):
    writer.write(f"{name_of(number)}{ride_with}\r\n".encode())
    await read_until(reader, "connect and type: ")
    return await reader.readline()


async def ride(number, reader, writer, wake_line):
    friend = name_of(number ^ 1)
    for other in [name_of(number ^ 2), friend, "Fig"]:
        writer.write(f"swap places with {other}\r\n".encode())
    writer.write(f"take a turn on the windward side for {friend}\n".encode())
    writer.write(b"tuck in a shivering kid".ljust(512) + b"\r\n")
    writer.write(f"tuck\nwindward\nlook\nlean\nlook at {friend}’s coat\n".encode())
    if number % 4 == 0:
        writer.write(b"quit\n")
        assert b"Good night." in await reader.read()
        writer.close()
        reader, writer = await connect(number)
        writer.write(wake_line)

    night = await read_until(reader, "or quit.\n")
    assert night.count("Your coat is") == 1, night
    assert night.index("Nouadhibou") < night.index("Your coat is"), night
    writer.close()
    return night


async def ride_public_train():
    clients = [await connect(number) for number in range(GOATS + 1)]
    late_reader, late_writer = clients.pop()
    wake_lines = await asyncio.gather(*(board(n, *client) for n, client in enumerate(clients)))
    assert len(set(wake_lines)) == GOATS

    late_writer.write(b"Latecomer\n")
    assert "Every wagon is full" in await read_until(late_reader, "you?\n")

    nights = await asyncio.gather(
        *(ride(n, *client, wake_lines[n]) for n, client in enumerate(clients)))

    # In a crowd, a goat's nearest friend may have no room beside it, or may walk away.
    assert sum("patch on the" in night for night in nights) > GOATS // 2

    late_writer.write(b"Latecomer\n")
    assert "It's 8:0" in await read_until(late_reader, "connect and type: ")


async def depart(number, reader, writer):
    """Starts a friends' wagon and sets off. Returns the line that wakes the goat, and the time."""
    wake_line = await board(number, reader, writer, " with friends")
    left_at = time.monotonic()
    writer.write(b"depart\n")
    await read_until(reader, "your night begins.\n")
    return wake_line, left_at


async def seconds_to_dawn(reader, left_at):
    night = await read_until(reader, "or quit.\n")
    assert night.count("Your coat is") == 1, night
    return time.monotonic() - left_at


async def ride_friends_wagons():
    clients = [await connect(number) for number in range(GOATS)]
    late_reader, late_writer = await connect(GOATS)
    departures = await asyncio.gather(*(depart(n, *client) for n, client in enumerate(clients)))
    dawns = [asyncio.create_task(seconds_to_dawn(reader, left_at))
             for (reader, _), (_, left_at) in zip(clients, departures)]

    for ride_with in ["", " with friends", f" with {name_of(0)}"]:
        late_writer.write(f"{name_of(GOATS)}{ride_with}\r\n".encode())
        assert "Every wagon is full" in await read_until(late_reader, "you?\n")

    await asyncio.wait(dawns, return_when=asyncio.FIRST_COMPLETED)
    await board(GOATS, late_reader, late_writer)
    lengths = await asyncio.gather(*dawns)
    print(f"The friends' nights took {min(lengths):.2f} to {max(lengths):.2f} seconds.")
    assert NIGHT_SECONDS - 1 < min(lengths) and max(lengths) < NIGHT_SECONDS * 1.5

    # Only 1,599 have arrived since the first, so every tag still works.
    for number, (wake_line, _) in enumerate(departures):
        clients[number][1].close()
        reader, writer = await connect(number)
        writer.write(wake_line)
        assert "Your coat is" in await read_until(reader, "or quit.\n")
        writer.close()


def run_server(play):
    command = [os.environ["PROGRAM"], "--listen", f"127.0.0.1:{PORT}",
               "--night", f"{NIGHT_SECONDS}s"]
    with subprocess.Popen(command, stdout=subprocess.PIPE) as server:
        try:
            assert server.stdout.readline().startswith(b"listening on")
            asyncio.run(asyncio.wait_for(play(), 90))
        finally:
            server.terminate()

    assert server.returncode == 0


def main():
    _, most_files = resource.getrlimit(resource.RLIMIT_NOFILE)
    resource.setrlimit(resource.RLIMIT_NOFILE, (most_files, most_files))
    run_server(ride_public_train)
    run_server(ride_friends_wagons)


main()
