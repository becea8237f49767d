// That the commands don't take a title's number for a position.
import server/scenarios { CommandResult, read_file, run_command, write_file }
import ./helpers { kept_warning, on_machine, write_files }

test "a title's number is kept at the end of a name, however either is punctuated" with scenarios {
  on_machine(() => {
    write_files("d", "0-Y/a.txt 1-A/a.txt 2-B/a.txt")
    write_files("d/3-Setup—Python 3", "LearnPython3.md lesson3.md python3.md")
    write_files("d/4-Wi-Fi 4", "wifi4.pdf slides-4.pdf")
    write_files("d/5-学习HTML5", "html5.md")
    write_files("d/6-WiFi 6", "wi-fi-6.pdf")
    write_file("o", "Y\nA\nB\nNew\nSetup—Python 3\nWi-Fi 4\n学习HTML5\nWiFi 6\n")
    expect run_command("plan d o --end-numbers") == CommandResult {
      stdout: """
        change,old path,new path
        moved,3-Setup—Python 3,4-Setup—Python 3
        moved,3-Setup—Python 3/LearnPython3.md,4-Setup—Python 3/LearnPython3.md
        moved,3-Setup—Python 3/lesson3.md,4-Setup—Python 3/lesson4.md
        moved,3-Setup—Python 3/python3.md,4-Setup—Python 3/python3.md
        moved,4-Wi-Fi 4,5-Wi-Fi 4
        moved,4-Wi-Fi 4/slides-4.pdf,5-Wi-Fi 4/slides-5.pdf
        moved,4-Wi-Fi 4/wifi4.pdf,5-Wi-Fi 4/wifi4.pdf
        moved,5-学习HTML5,6-学习HTML5
        moved,5-学习HTML5/html5.md,6-学习HTML5/html5.md
        moved,6-WiFi 6,7-WiFi 6
        moved,6-WiFi 6/wi-fi-6.pdf,7-WiFi 6/wi-fi-6.pdf
        added,,3-New

        """,
      stderr: kept_warning("4-Setup—Python 3/LearnPython3.md")
        + kept_warning("4-Setup—Python 3/python3.md")
        + kept_warning("5-Wi-Fi 4/wifi4.pdf")
        + kept_warning("6-学习HTML5/html5.md")
        + kept_warning("7-WiFi 6/wi-fi-6.pdf"),
    }
  })
}

test "a title's number is kept at the start of a name, wherever it stands in the title"
    with scenarios {
  on_machine(() => {
    write_files("d", "06-A/a.txt 07-B/a.txt 08-C/a.txt 09-D/a.txt")
    write_files("d/10-10 E-Mail Tips", "10-email-tips.pdf 10-exercises.pdf")
    write_files("d/11-11 Tips—Part One", "11-tips.pdf")
    write_file("d/11-11 Tips—Part One/11-11 Tips.pdf", "")
    write_files("d/12-The 12-Factor App", "12-factor-app.pdf 12-notes.pdf")
    write_file("o", "A\nB\nC\nD\nNew\n10 E-Mail Tips\n11 Tips—Part One\nThe 12-Factor App\n")
    expect run_command("plan d o") == CommandResult {
      stdout: """
        change,old path,new path
        moved,10-10 E-Mail Tips,11-10 E-Mail Tips
        moved,10-10 E-Mail Tips/10-email-tips.pdf,11-10 E-Mail Tips/10-email-tips.pdf
        moved,10-10 E-Mail Tips/10-exercises.pdf,11-10 E-Mail Tips/11-exercises.pdf
        moved,11-11 Tips—Part One,12-11 Tips—Part One
        moved,11-11 Tips—Part One/11-11 Tips.pdf,12-11 Tips—Part One/12-11 Tips.pdf
        moved,11-11 Tips—Part One/11-tips.pdf,12-11 Tips—Part One/11-tips.pdf
        moved,12-The 12-Factor App,13-The 12-Factor App
        moved,12-The 12-Factor App/12-factor-app.pdf,13-The 12-Factor App/12-factor-app.pdf
        moved,12-The 12-Factor App/12-notes.pdf,13-The 12-Factor App/13-notes.pdf
        added,,10-New

        """,
    }
  })
}

test "a retitled lesson keeps its number though its title starts with it, and its files follow"
    with scenarios {
  on_machine(() => {
    write_files("d/1-One/1-Intro", "a.txt")
    write_files("d/1-One/3-Graphics", "3-notes.pdf")
    write_files("d/1-One/9-End", "a.txt")
    write_files("d/2-Two/05-Start", "a.txt")
    write_files("d/2-Two/10-Review", "10-notes.pdf")
    write_files("d/2-Two/20-Finish", "a.txt")
    write_file(
      "o",
      "One\n  Intro\n  3D Graphics <- 1-One/3-Graphics\n  End\nTwo\n  Start\n  10 Common Mistakes <- 2-Two/10-Review\n  Finish\n",
    )
    expect run_command("plan d o") == CommandResult {
      stdout: """
        change,old path,new path
        moved,1-One/3-Graphics,1-One/3-3D Graphics
        moved,1-One/3-Graphics/3-notes.pdf,1-One/3-3D Graphics/3-notes.pdf
        moved,2-Two/10-Review,2-Two/10-10 Common Mistakes
        moved,2-Two/10-Review/10-notes.pdf,2-Two/10-10 Common Mistakes/10-notes.pdf

        """,
    }

    expect run_command("apply d o").exit_code == 0
    write_file("o", "One\n Intro\n End\n 10 Common Mistakes\nTwo\n Start\n Finish\n 3D Graphics\n")
    expect run_command("apply d o").exit_code == 0
    expect read_file("d/2-Two/21-3D Graphics/21-notes.pdf") == "3-notes.pdf"
    expect read_file("d/1-One/3-10 Common Mistakes/3-notes.pdf") == "10-notes.pdf"
  })
}

test "a number or a single letter can be the word that ties a number to a title" with scenarios {
  on_machine(() => {
    write_file("d/1-One/20-20-20 Vision/20-20-20 Vision.pdf", "")
    write_files("d/1-One/20-20-20 Vision", "20-notes.pdf")
    write_files("d/2-Two/10-E-Mail Tips", "a.txt")
    write_files("d", "1-One/21-A/a.txt 1-One/22-B/a.txt 2-Two/05-C/a.txt 2-Two/20-D/a.txt")
    write_file(
      "o",
      "One\n  A\n  B\n  20-20 Vision\nTwo\n  C\n  10 Exercises <- 2-Two/10-E-Mail Tips\n  D\n",
    )
    expect run_command("plan d o") == CommandResult {
      stdout: """
        change,old path,new path
        moved,1-One/20-20-20 Vision,1-One/23-20-20 Vision
        moved,1-One/20-20-20 Vision/20-20-20 Vision.pdf,1-One/23-20-20 Vision/20-20-20 Vision.pdf
        moved,1-One/20-20-20 Vision/20-notes.pdf,1-One/23-20-20 Vision/23-notes.pdf
        moved,2-Two/10-E-Mail Tips,2-Two/12-10 Exercises
        moved,2-Two/10-E-Mail Tips/a.txt,2-Two/12-10 Exercises/a.txt

        """,
    }
  })
}
