"""Starts the built server and talks to it. This is for the scripts beside it, and isn't one."""
import os
import socket
import subprocess

PORT = int(os.environ["PORT"])


def command(folder):
    return [os.environ["PROGRAM"], "--listen", f"127.0.0.1:{PORT}", "--data", folder]


class Server:
    """Runs until its `with` block ends."""

    def __init__(self, folder):
        self.folder = folder

    def __enter__(self):
        self.start()
        return self

    def __exit__(self, *_):
        self.process.terminate()
        self.process.wait()

    def start(self):
        self.process = subprocess.Popen(command(self.folder), stdout=subprocess.PIPE)
        assert self.process.stdout.readline().startswith(b"listening")

    def kill_and_restart(self):
        self.process.kill()
        self.process.wait()
        self.start()


class Client:
    def __init__(self):
        self.stream = socket.create_connection(("127.0.0.1", PORT), timeout=120).makefile("rwb")

    def send(self, request):
        """Returns the reply's lines. No text in these scripts begins as a last line does."""
        self.stream.write(request.encode() + b"\n")
        self.stream.flush()
        lines = []
        while not lines or not lines[-1].startswith(("OK ", "ERR ", "BYE ")):
            line = self.stream.readline().decode()
            assert line, "the connection was closed"
            lines.append(line.rstrip("\n"))
        return lines

    def expect(self, request, *expected):
        lines = self.send(request)
        assert lines == list(expected), (request, lines)

    def expect_status(self, request, start):
        """Checks how the reply's last line begins, and returns all its lines."""
        lines = self.send(request)
        assert lines[-1].startswith(start), (request[:60], lines[-1])
        return lines

    def expect_refusal(self, request, code):
        lines = self.send(request)
        assert lines[0].startswith(f"ERR {code} "), (request, lines)
