"""What the scripts share. Importing any of it also lets a script import the client, `slices`."""
import os
import sys

PROJECT = os.path.join(os.path.dirname(os.path.abspath(__file__)), "../..")
sys.path.insert(0, os.path.join(PROJECT, "client"))
