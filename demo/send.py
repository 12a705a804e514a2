#!/usr/bin/env python3
"""Signs in, sends the lines on standard input and prints the replies: send.py PORT ROLE TOKEN"""
import socket
import sys
import threading

port, role, token = sys.argv[1:]
server = socket.create_connection(("127.0.0.1", int(port)))


def send():
    server.sendall(f"AUTH {role} {token}\n".encode())
    for line in sys.stdin.buffer:
        server.sendall(line)
    server.shutdown(socket.SHUT_WR)


threading.Thread(target=send, daemon=True).start()
for reply in server.makefile():
    print(reply, end="", flush=True)
