#!/usr/bin/env python3
# Runs the built server at a real size: many sessions, the largest posts, and a reader who stalls
# while the site is flooded. The test runner sets PROGRAM and PORT.
import asyncio
import os
import resource
import subprocess
import time

PORT = int(os.environ["PORT"])
LARGEST = "x" * 2000


class Client:
    @staticmethod
    async def open(verb, name):
        client = Client()
        client.reader, client.writer = await asyncio.open_connection("127.0.0.1", PORT)
        await client.confirm(f"{verb} {name} correct horse")
        return client

    def send(self, lines):
        self.writer.write("".join(f"{line}\n" for line in lines).encode())

    async def line(self):
        return (await self.reader.readline()).decode().rstrip("\n")

    async def expect(self, lines):
        for wanted in lines:
            got = await self.line()
            assert got == wanted, f"expected {wanted[:60]!r}, but got {got[:60]!r}"

    async def confirm(self, *lines):
        self.send(lines)
        await self.expect(["OK"] * len(lines))

    # Sends the lines all at once, and waits for their replies, ignoring pushes.
    async def run(self, lines):
        self.send(lines)
        for _ in lines:
            while (line := await self.line()).startswith(("POST ", "WITHDRAW ")):
                pass
            assert line.startswith("OK"), line


async def many_sessions():
    star = await Client.open("SIGNUP", "star")
    fan = await Client.open("SIGNUP", "fan")
    await fan.confirm("FOLLOW star")
    fans = [fan] + [await Client.open("LOGIN", "fan") for _ in range(999)]

    ids = range(1, 21)
    for commands, pushes in [
        ([f"POST {LARGEST}" for _ in ids], [f"POST {id} star :{LARGEST}" for id in ids]),
        ([f"DELETE {id}" for id in ids], [f"WITHDRAW {id}" for id in ids]),
    ]:
        await asyncio.gather(star.run(commands), *(fan.expect(pushes) for fan in fans))

    for fan in fans:
        await fan.confirm("QUIT")
        fan.writer.close()


async def stalled_reader():
    names = [f"author_{n}" for n in range(60)]
    authors = [await Client.open("SIGNUP", name) for name in names]
    prompt = await Client.open("SIGNUP", "reader")
    await prompt.confirm(*(f"FOLLOW {name}" for name in names))
    stalled = await Client.open("LOGIN", "reader")

    async def read_posts(client, ids):
        for id in ids:
            line = await client.line()
            if not (line.startswith(f"POST {id} author_") and line.endswith(LARGEST)):
                return line

    ids = range(21, 21 + 60 * 500)
    floods = [author.run([f"POST {LARGEST}"] * 500) for author in authors]
    stray, *_ = await asyncio.gather(read_posts(prompt, ids), *floods)
    assert stray is None, stray

    # It gets the first posts with no gaps, and is then told that it missed the rest.
    assert await read_posts(stalled, ids) == "BYE too_slow"


async def main():
    for check in [many_sessions, stalled_reader]:
        began = time.monotonic()
        await asyncio.wait_for(check(), 240)
        print(f"{check.__name__}: {time.monotonic() - began:.1f} s")


_, most_files = resource.getrlimit(resource.RLIMIT_NOFILE)
resource.setrlimit(resource.RLIMIT_NOFILE, (min(most_files, 16384), most_files))
command = [os.environ["PROGRAM"], "--listen", f"127.0.0.1:{PORT}"]
server = subprocess.Popen(command, stdout=subprocess.PIPE)
try:
    assert server.stdout.readline().startswith(b"listening"), "the server didn't start"
    asyncio.run(main())
    server.terminate()
    assert server.wait(30) == 0, "the server didn't stop cleanly"
finally:
    server.kill()
