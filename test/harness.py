# What the scripts in this folder share. The test runner sets PROGRAM and PORT.
import asyncio
import os
import pathlib
import resource
import subprocess
import tarfile
import time

PORT = int(os.environ["PORT"])
LARGEST = "x" * 2000

server = None  # The process, once run_checks has started it.


class Client:
    @staticmethod
    async def open(verb, name, password="correct horse"):
        client = Client()
        client.reader, client.writer = await asyncio.open_connection("127.0.0.1", PORT)
        await client.confirm(f"{verb} {name} {password}")
        return client

    def send(self, lines):
        self.writer.write("".join(f"{line}\n" for line in lines).encode())

    async def line(self):
        return (await self.reader.readline()).decode().rstrip("\n")

    async def expect(self, lines):
        for wanted in lines:
            got = await self.line()
            assert got == wanted, f"expected {wanted[:60]!r}, but got {got[:60]!r}"

    # Reads a post for each id, by an author whose name begins with `author`. Returns the first line
    # that's anything else, or None.
    async def read_posts(self, ids, author, ending="", verb="POST"):
        for id in ids:
            line = await self.line()
            if not (line.startswith(f"{verb} {id} {author}") and line.endswith(ending)):
                return line

    async def expect_posts(self, ids, author, ending="", verb="POST"):
        stray = await self.read_posts(ids, author, ending, verb)
        assert stray is None, stray[:60]

    async def confirm(self, *lines):
        self.send(lines)
        await self.expect(["OK"] * len(lines))

    # Sends the lines all at once, and returns their replies, ignoring pushes.
    async def ask(self, lines):
        self.send(lines)
        replies = []
        for _ in lines:
            while (line := await self.line()).startswith(("POST ", "WITHDRAW ")):
                pass
            replies.append(line)
        return replies

    async def run(self, lines):
        for reply in await self.ask(lines):
            assert reply.startswith("OK"), reply


# Gives `read` each of ten new sessions of the account, and returns the least time that it took.
async def time_to_read(name, read):
    times = []
    for _ in range(10):
        reader = await Client.open("LOGIN", name)
        began = time.monotonic()
        await read(reader)
        times.append(time.monotonic() - began)
        await reader.confirm("QUIT")
    return min(times)


# Unpacks the data folder that an earlier version saved, from the archive with this script's name.
def unpack_data_for(script):
    with tarfile.open(pathlib.Path(script).with_suffix(".tar.gz")) as archive:
        archive.extractall()


# Starts the built server with these environment variables, and runs each check against it in turn.
def run_checks(checks, data="data", **settings):
    global server

    async def run_all():
        for check in checks:
            began = time.monotonic()
            await asyncio.wait_for(check(), 240)
            print(f"{check.__name__}: {time.monotonic() - began:.1f} s")

    _, most_files = resource.getrlimit(resource.RLIMIT_NOFILE)
    resource.setrlimit(resource.RLIMIT_NOFILE, (min(most_files, 16384), most_files))
    command = [os.environ["PROGRAM"], "--listen", f"127.0.0.1:{PORT}", "--data", data]
    server = subprocess.Popen(command, stdout=subprocess.PIPE, env=os.environ | settings)
    try:
        assert server.stdout.readline().startswith(b"listening"), "the server didn't start"
        asyncio.run(run_all())
        server.terminate()
        assert server.wait(30) == 0, "the server didn't stop cleanly"
    finally:
        server.kill()
