// What `manifest` prints under one layout.
import server/scenarios { run_command }
import ../job_files { JobFile, notice }
import ../main { printed, refused, with_demo, with_files }

test "manifest lists each envelope" with scenarios {
  with_demo(() => {
    expect run_command("manifest job mailing --layout current") == printed("""
      statement,pages,piece,envelope,sheets,grams,postage,notices,leaflets
      A-1001,1,1,letter,1,17.500,0.6200,terms,loan
      A-1002,2,1,letter,1,19.500,0.6200,terms overdraft,app
      A-1003,3,1,letter,2,19.500,0.6200,terms,app
      A-1004,3,1,letter,2,30.500,0.8500,terms overdraft,loan app
      A-1005,5,1,letter,3,24.500,0.8500,terms,app
      """)
    expect run_command("manifest job - --layout slip", input: "a,b | 1: 1{" 700".repeat(60)}\n")
      == printed("""
        statement,pages,piece,envelope,sheets,grams,postage,notices,leaflets
        "a,b",61,1,flat,59,117.800,2.1000,terms,
        "a,b",61,2,letter,2,10.400,0.6200,,app
        """)
  })
}

test "there's no manifest for a layout that's ruled out" with scenarios {
  with_demo(() => {
    expect run_command("manifest job mailing --layout slip")
      == refused(1, "slip: rows that must stay together don't fit on a page, in A-1002 and 1 more")
    expect run_command("manifest job -", input: "x | 9: 9000\n")
      == refused(1, "every layout is ruled out")
  })
}

test "an id is printed as it is, in quotes if CSV needs them, and can be repeated" with scenarios {
  mailing = """
    Lee,A | 10: 90
    Lee"B\t+overdraft|10:90
      # a comment
    =1+1 | 10: = 90
    #7 | 10: 90
    #7 +overdraft +overdraft | 10: 90 90

    """
  with_files(JobFile { inserts: [notice("overdraft", :tagged, grams: 2)] }, mailing, () => {
    expect run_command("manifest job mailing") == printed("""
      statement,pages,piece,envelope,sheets,grams,postage,notices,leaflets
      "Lee,A",1,1,letter,1,9.000,0.6000,,
      "Lee""B",1,1,letter,1,11.000,0.6000,overdraft,
      =1+1,1,1,letter,1,9.000,0.6000,,
      #7,1,1,letter,1,9.000,0.6000,,
      #7,2,1,letter,2,16.000,0.6000,overdraft,
      """)
  })
}
