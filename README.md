# Controlling Term Builder

A full-screen tool that turns a judgment's counts into the one controlling term that is served.

    stet build      # writes the program to tmp/main
